# Reviews

## 2027-01-09, at 1e4bd10

**No bug found.** Five things that could hurt a player are listed below for the owner.

### What was tried

The built page was played in Chromium, with keys, a mouse and touch, at widths from 320 to 1920.

- All 24 stops, four dates and 40 random friend's links, against a separate model of the rules. The
  results, sparring, stars, counts of winners, hints, copied results and nine refusals all agreed.
- Two dozen odd addresses, such as `%FF`, `02`, a huge number, a dotless i and a trailing hyphen.
- Double clicks, a held Enter, a word that's cut short, dialogs during a bout, and Back in the browser.
- Two tabs at one herd, midnight during a daily herd, a store that fills and is freed, and saves that
  are cut short or edited.

### For the owner to decide

1. **On a phone, a late tap on Skip can pay for sparring.** At 360 by 640 or 390 by 844, send HORN at
   herd 4. When the bouts end, Spar appears under the right end of Skip. A tap there just after they
   end, or a second tap 0.7 seconds after skipping, takes the stars in reach from two to one, for
   good. A quick double tap is safe. Should paying be harder to do by accident?
2. **Some well-formed links are refused, and the notice doesn't say why.** The ticket allows any three
   rivals of three to seven letters. `?herd=TACO-TACO-CURRY` is refused for its repeat, and
   `?herd=MENACE-TORRENT-SWAMP` because only four words beat it. One in ten trios from rivals.txt has
   too few winners. README.md and the brief back that rule, but the player is told only "That herd
   can't be opened.", as for a typo. Should a repeat be allowed, and should the notice give a reason?
3. **A friend's link gives another herd's hints for free.** On 2027-01-09, take all five hints at
   `?herd=CLANG-SAVAGE-TUSSLE`, and send ACING at `?herd=daily`. It wins three stars, with no hint in
   the record. This follows from the ticket's "a herd of its own". Is that acceptable for a result
   that's shared?
4. **One damaged record shuts every stop after it.** With herds 1 to 10 beaten and herd 2's stars saved
   as 7, the page opens at herd 2 with no notice. The other 27 stars are kept, but herds 3 to 11 are
   shut until herd 2 is beaten again. A save that's cut short starts the whole trail afresh, also with
   no notice. Should the player be told?
5. **At 360 by 640, the notice of a refused link covers the slots and Charge!** Open `?herd=9` with three
   herds beaten. The player has to dismiss it or scroll to see them.
