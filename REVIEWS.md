# Reviews

The ticket "Make my taps and keys do what I meant" settled everything below. Both bugs are mended, and
so are the late tap on Skip, the word that ran on and Enter on Hint. The rest stay as they were, and
README.md gives the killed browser and the large font as limits.

## 2027-01-09, at 1e4bd10

**No bug found.** Five things that could hurt a player are listed below for the owner.

### What was tried

The built page was played in Chromium, with keys, a mouse and touch, at widths from 320 to 1920.

- All 24 stops, four dates and 40 random friend's links, against a separate model of the rules. The
  results, sparring, stars, counts of winners, hints, copied results and nine refusals all agreed.
- Two dozen odd addresses, such as `%FF`, `02`, a huge number, a dotless i and a trailing hyphen.
- Double clicks, a held Enter, a word that's cut short, dialogs during a bout, and Back in the browser.
- Two tabs at one herd, midnight during a daily herd, a store that fills and is freed, and saves that
  are cut short or edited.

### For the owner to decide

1. **On a phone, a late tap on Skip can pay for sparring.** At 360 by 640 or 390 by 844, send HORN at
   herd 4. When the bouts end, Spar appears under the right end of Skip. A tap there just after they
   end, or a second tap 0.7 seconds after skipping, takes the stars in reach from two to one, for
   good. A quick double tap is safe. Should paying be harder to do by accident?
2. **Some well-formed links are refused, and the notice doesn't say why.** The ticket allows any three
   rivals of three to seven letters. `?herd=TACO-TACO-CURRY` is refused for its repeat, and
   `?herd=MENACE-TORRENT-SWAMP` because only four words beat it. One in ten trios from rivals.txt has
   too few winners. README.md and the brief back that rule, but the player is told only "That herd
   can't be opened.", as for a typo. Should a repeat be allowed, and should the notice give a reason?
3. **A friend's link gives another herd's hints for free.** On 2027-01-09, take all five hints at
   `?herd=CLANG-SAVAGE-TUSSLE`, and send ACING at `?herd=daily`. It wins three stars, with no hint in
   the record. This follows from the ticket's "a herd of its own". Is that acceptable for a result
   that's shared?
4. **One damaged record shuts every stop after it.** With herds 1 to 10 beaten and herd 2's stars saved
   as 7, the page opens at herd 2 with no notice. The other 27 stars are kept, but herds 3 to 11 are
   shut until herd 2 is beaten again. A save that's cut short starts the whole trail afresh, also with
   no notice. Should the player be told?
5. **At 360 by 640, the notice of a refused link covers the slots and Charge!** Open `?herd=9` with three
   herds beaten. The player has to dismiss it or scroll to see them.

## 2027-01-09, a second review, at 431e865

**Two small bugs found,** both in taking clicks and taps. Either can send a word that wasn't meant.
No result, star count or record was wrong for the word that was sent.

### Bugs

1. **A tap on a key is lost when the slots are scrolled out of sight, and a second try can press
   Charge!** Use a phone on its side, at 740 by 280, with nothing saved. Tap A, I and M, scroll up and
   turn the sound off, scroll to the bottom, and tap S.
   - The right answer is AIMS, since README.md says "Type a word or tap its letters". That's what
     happens if the sound button wasn't touched, and AIMS wins three stars.
   - The draft stayed AIM, and the page jumped by 177 pixels, which put Charge! where S had been. A
     second tap on that spot sent AIM, which missed and left two stars in reach.
   - The tap is also lost after choosing a word that was sent before. That was seen at 844 by 290, with
     a mouse at 640 by 310 (a small laptop at 200% zoom), and upright at 360 by 640 with twenty tries.
2. **A double click on a word that fits picks another word.** At herd 1, at 1280 by 800, type CA and
   double-click CAR in the list.
   - The right answer is CAR, as for one click, since it's the only word that the player chose.
   - The slots held CARP, and Enter sent CARP. Likewise CAN gave CANE and TEN gave TENS, and a double
     tap on BAN at 390 by 844 gave BANE. The harm is small, since the longer word wins whenever the
     chosen one does.

### What was tried

The released page was played in Chromium, with keys, a mouse and emulated touch.

- Over 1,400 random actions in two tabs, a desktop's and a phone's, against a separate model of
  README.md's rules for typing, picking, hints, sparring, stepping, moves and reloads. They all agreed.
- Eight languages and time zones, from UTC-12 to UTC+14, with other calendars, digits and directions.
- Storage that's blocked, a browser that's killed, and a tab that's frozen and woken. A save with ten
  years of dailies and 500 tries at one herd opened in under 3 seconds, on a processor slowed sixfold.
- Phones on their side, a tablet, a screen 3,440 wide, forced colors and a large default font.
- A friend's herd that 4,638 words beat, and a whole charge at herd 24, watched clash by clash.
- The tests that pin the herds, run as JavaScript. They pass there too.

### For the owner to decide

1. **A new word can run on from a short miss.** At herd 13, send CAR, skip its bouts, type PET and press
   Enter. CARPET is sent, and counts as a second miss. README.md gives that rule, but after a miss that
   fills the slots the same keys send PET. Should any miss begin a new word?
2. **Enter on Hint, three times, sends a word.** At herd 4, the first press takes a hint, the second
   picks BAD from the list, and the third sends it. A player at the keyboard may have meant three
   hints. Should Hint keep the focus?
3. **A browser that's killed forgets the latest play.** A miss and a hint at herd 2 were gone after a
   kill 20 seconds later, though README.md says that a word counts as soon as it's sent. Stet's guide
   puts the loss at up to a minute. Is that acceptable?
4. **With a large default font, the rows' results overlap.** With the browser's font at 24 pixels, at
   950 by 720, send HORNS at herd 24. Each result spills out of its row, and Watch again lands on the
   next row's text. Should the rows grow?
