# Locking Horns

A word puzzle on a canvas. A young triceratops faces a herd of three, and each animal has a word for
its horn. Find one word that outlasts all three, and watch the bouts play out in the dust. There's a
trail of 24 herds across four lands, and a new herd every day. You can also make up a herd for a
friend.

    stet run --watch    # serves it at http://127.0.0.1:8080
    stet test           # the page's tests need Chromium
    stet prove
    stet release        # writes the site to site/dist

It's written in Stet, whose pages are experimental. It has only been tried in Chromium.

## How to play

Type a word or tap its letters, and press Enter or **Charge!** To plan in shapes, put down blank
stones (the keys 1, 2 and 3), and pick from the words that fit. Backspace deletes a letter, and
Escape clears the word or skips the bouts.

| Shape | Letters | Beats |
|-|-|-|
| Round | B C D G J O P Q R S U | straight |
| Straight | E F H I L T | slanted |
| Slanted | A K M N V W X Y Z | round |

The two front letters meet. The winner stays to face the next letter, and matching shapes knock each
other out. A word wins if it has a letter left when the other has none.

### Sparring

**Spar** turns sparring on and off, except during a bout. While it's on, each rival's row shows how
the draft would fare as it stands, blank stones and all: "Would win, with 2 to spare", "Would lose,
with 3 standing" or "Would tie". If it would win all three, the advice says so. Sparring sends
nothing, so only a charge wins stars or opens a herd. A word that was sent shows its own results.
Sparring stays on through misses and hints, and a reload or a move to another herd turns it off.

It's free at herds 1 to 3, and at any herd that you've beaten. Elsewhere, turning it on counts as two
misses, once for each herd, and the page says so by the button until it's paid. The price is saved at
once, and a copied result says "with sparring" if it was paid.

### Stepping through a bout

**Step through**, on any row that shows a result, puts that bout on the stage, paused before its
first clash. It's free. Next and Back, or the right and left arrows, move by one clash. Done or Escape
returns to the draft and to sparring as they were.

### A friend's herd

To dare a friend, put three rivals of your own on the end of the game's address, with hyphens between:

    ?herd=PIZZA-TACO-CURRY

Each has three to seven letters from A to Z, and needn't be a listed word. Small letters mean the same
as capitals, and another order is another herd. **The three have to differ, and at least five listed
words have to beat them all,** as at any herd. A link that breaks those rules is refused, so open
yours before you send it.

It's open to everyone, and plays like a daily herd, with a limit of five letters. It's set in Fern
Flats, and has its own tries, hints, stars and price for sparring, even if its rivals also stand
somewhere else. It adds no stars to the trail. A copied result's link has the rivals in capitals.

## Where the brief was silent

- The word starts each of its three bouts whole, and fights all three even after a loss.
- A tie isn't a win.
- "Several" words means at least five.
- The list has about 9,000 words of three to six letters. It was written for this game, and isn't a
  whole dictionary. A herd's limit is four, five or six letters, and its rivals may be longer.
- A first word with no hints wins three stars. One or two misses or hints leave two, and more leave
  one. Sparring's price counts among the misses. A repeated word costs nothing, and stars don't
  change once they're won.
- A letter or a blank stone starts a new word whenever the horn holds a sent word, of any length, that
  hasn't been typed in since it was sent, picked or put back on a return. Backspace still edits it. A
  word that's being typed is never cleared.
- A letter or a blank stone that there's no room for is refused, and "Only 4 letters fit here." takes
  the place of the advice. The first Enter after each refusal does nothing, even if it's held down,
  and a second acts as usual. The Charge! button always acts, even when it's pressed with Enter. The
  notice and the pause end when the draft changes, is replaced or is sent.
- A tap on a key, Clear or Delete a letter acts once and moves no key, even if the slots are out of
  sight. It gives the slots the focus.
- Hint keeps the focus when it's pressed with the keyboard, so each press takes one hint. The slots get
  it after the last hint, a click or a tap on Hint, a typed letter or a click on a word that fits.
- A key that's held down takes one hint. The repeats of a held Enter pick and send nothing.
- A draft that isn't sent doesn't outlast a reload, a move or a hint.
- A word counts as soon as it's sent, so a reload doesn't take back a miss.
- Beating a herd opens the next. The daily herd follows the player's own date.
- Herds come from fixed seeds. If 250 draws found none that's as hard as intended, a reserve herd
  (GIANT, THUMP and BOULDER) would stand in. No stop needs it, and a date takes about eight draws.
- A player who comes back to a herd finds the last new word that they sent. The address names the
  herd after a move or a charge, and the plain address leads to the furthest open stop.
- `?herd=2027-03-01` opens that date's herd, with the player's own tries, hints and stars. Every past
  date is open, and so are today and the next two days by the player's calendar, so that a link works
  in every time zone. A later or impossible date leads to the furthest open stop.
- `?herd=daily` and the Daily button lead to today's herd, under that address. Sending a word,
  taking a hint or paying to spar there puts the date in the address. A copied result's link always
  has it.
- Any `?herd=` that's refused, even an empty one, leads to the furthest open stop, and the page says
  "That herd can't be opened." That stays until it's dismissed, or until a charge or a move.
- Progress is saved in the browser.
- A saved try that doesn't fit its herd still counts as one miss. If it's over the limit, it isn't put
  back on the horn. A winning word that's saved without stars has to be sent again.
- On a narrow screen, a bout's panel moves above the herd's while it plays, to keep Skip in sight.
- While a charge plays, the rows show no sparring results. Stepping counts as a bout, so Spar, Hint and
  the rows' buttons wait for Done. Only a sent word has Watch again.
- A click on Spar leaves the focus alone, so Enter still sends the word.
- For a second after the bouts end or are skipped, a tap or a click where Skip was, or within 10 pixels
  of it, doesn't pay for sparring, take a hint or send a word. Anything else there acts as usual.
- A double click or a double tap on a word that fits picks the word that its first press was on, and
  sends nothing. Two taps in one place within half a second are a double tap.
- In a bout, a draft with a blank stone is called "Your horn", and the stone is "Your round stone".
- A paused bout shows the next two stones locked together, and its row has a result only at the end.
  Done scrolls back to where the player was.
- On a phone, the words that were sent are listed below the keys, so that the rows, the slots and the
  keys fit on the screen together however many there are.
- With reduced motion, only the bouts move on the stage, and a clash doesn't shake it.

## Limits

- A browser that's killed may forget the last minute of play.
- With a very large default font, the rows' results can overlap.
- The one-second guard against a late tap is for Skip alone. On a phone, a slow second tap on Done's
  lower edge can land on Hint.

## Adding a word

A herd must never change under a player's saved tries and hints. So its rivals and hints are chosen
with the original list, words.txt, and the words that were added since join it afterward. They're
offered, sent and counted like any other, even if that makes a herd a little easier than intended.
The original list also decides whether five words beat a friend's herd, so that a link that's refused
today isn't opened tomorrow.

1. Put the word in site/src/rules/added_words.txt, in capitals. It needs three to six letters, and
   mustn't be listed already.
2. Run `stet test`. A test that counts or names the words that fit or win may need its new answer.

Never edit words.txt, rivals.txt, the terms or the search. If a test of the herds in trail.tests or
muster.tests fails, the edit could move a herd, so change the edit and not the test.

## What's proved

`stet prove` proves these of the code in site/src/rules, for every input. The *draft* is the letters
and blank stones in the player's slots. A herd's *record* is its tries, hints and stars, and whether
sparring was paid for.

- **Every letter has one shape.** It's in exactly one shape's list of letters, which the keyboard is
  drawn from. That's the shape that it fights with, and that the rules give its stone.
- **A bout follows the rules above,** clash by clash from the front. Its result depends only on the
  shapes of the two sides, and the same one wins if they change places. This covers every bout that's
  sent or sparred.
- **Each clash removes at least one letter,** so every bout ends, in fewer clashes than it has letters.
- **A herd can be beaten.** No herd can exist unless its three rivals differ, and five different
  words within its limit beat them all. The winners that it counts are all such words. At every stop,
  date and friend's herd, its playable words are exactly those of the built-in list within the limit.
- **Adding words moves no herd.** Whatever words are added, every stop, date and friend's herd has the
  rivals, limit and hints that the original list gives it. The playable words stay in order from A
  to Z.
- **The search for a herd ends,** for every stop and date. It checks each draw against the original
  list, and gives a herd that's as hard as intended, or else the reserve. It can't crash, except in
  making the reserve, which is only tested.
- **The draft stays within the herd's limit,** whatever is typed or saved. While a word is being
  typed, a letter goes on its end if there's room, and is otherwise refused. Asking for the herd
  that's on the stage keeps the draft. The word that it spells is exactly the letters in its slots.
- **A new word never runs on from a sent one.** A letter or a blank stone replaces the draft exactly
  when that's among the sent words, and hasn't been typed in since it was sent, picked or put back.
  That the page supplies this herd's sent words is only tested.
- **After a letter is refused for lack of room, one press of Enter is turned away,** however long it's
  held, and the next one acts. Deleting a letter, or replacing or sending the draft, ends that pause.
  A held Enter's repeats are always turned away. That the page heeds all this is only tested.
- **A charge is fair.** It takes just the herd's listed words within the limit, fights each rival in
  turn, and is a victory exactly when the word beats all three. Every charge has three bouts of its
  own word.
- **Sparring never lies.** It fights the draft as it stands against each rival. Any listed word with
  exactly the draft's shapes has the same clashes, fallen stones and outcomes when it's sent.
- **Sparring gives no bouts while there's a price to pay,** and otherwise gives three whenever it's on
  and the draft has a stone. Switching it leaves the draft alone, and it's off on arriving at a herd.
- **Sparring's price is paid at most once for a herd,** and never at herds 1 to 3 or at one that's
  beaten. It counts as two misses. Paying adds no try, changes no stars, and so opens no herd.
- **Hints don't mislead.** Once every hint is taken, some listed word within the limit begins with
  those shapes, and every such word wins.
- **The search for words that fit a draft** finds them all and no others, shortest first.
- **Recording a charge or a hint** changes its own herd's record, and no other. Only a victory wins
  stars: three with no misses or hints, two with one or two, and one with more. Playing on never
  changes stars that were won.
- **A stop is open exactly when all those before it are beaten.** Asking for an open herd leads to
  it, and asking for any other leads to the furthest open stop.
- **An open herd's link leads back to it.** A daily herd's works from two days before its date and on
  every later day, and no link opens it sooner. `?herd=daily` names today's.
- **A friend's link gives the same herd on any day,** with its rivals in order and a limit of five.
  Three rivals of three to seven letters, in capitals or small letters, are refused only if two are
  the same or fewer than five words of the original list beat them all. No other name opens a
  friend's herd.
- **A friend's herd is always open, and has a record of its own.** A charge, a hint or paying to spar
  there changes no other herd's record, and so gives no stop stars and opens none.
- **A link to a shut stop is refused, and an open herd's link never is.** A refused link leads to the
  furthest open stop, as the plain address does. A link that's mistyped, or whose date is impossible
  or too far ahead, is refused too, but that's only tested. So is the notice.

**Saving and the copied result are only tested.** So nothing proves that a herd's record comes back
after a reload, and a damaged save can lose stars.

The proofs also stop at the edge of site/src/rules. They don't say that game.stet hands those rules
the right place, word and progress, that it clears the draft or the save only when it should, or that
the views draw what the rules return.

## What's only tested

- Which herd is where. The rivals, limit and hints are named for all 24 stops and for six dates.
  Fingerprints pin words.txt, rivals.txt, the herds of every day from 2027 to 2029, and those of 366
  dates from the year 0 to 9993. An edit to the search that moved only other dates would get past.
- That the search finds a herd without the reserve. That's tried for all 24 stops and 60 days in a
  row. Generated dates get a herd of the intended hardness by the original list, and the reserve is
  tried at each limit.
- That the built-in list is read as it's written: over 9,000 words, with none twice.
- That the page files a charge or a hint under the herd on the stage, goes by the player's own date,
  and adds up the trail's stars.
- That the page puts a herd's name in the address when it should, and in a copied result's link.
- That a friend's herd has its land, title and victory, and that the notice of a refusal is in sight
  on three screens and goes when it should.
- That the page pays and saves the price when Spar is pressed, and shows nothing else about how an
  unsent draft would fare.
- Stepping: that each step shows its own moment, both ways, and that Done leaves the draft as it was.
- That at 360 by 640 the rows, slots and keys fit together, also after twenty tries and five hints,
  and that the stage, Back, Next and Done are in sight. The keys stay still at six widths.
- Where the focus goes after a hint, and that a held Enter or Space takes just one.
- That a late tap on Skip costs nothing, whether Spar, Hint or Charge! has come under it.
- That a double click or tap on a word picks that word, and does nothing else.
- That a slow press at a key's edge acts once and moves no key, with a mouse or a finger, on three
  short screens.
- Everything that's shown: the tiles, results, commentary and map, and the staging of a bout. Tests
  check where the letters are in each scene, and read the stones' colors back from the canvas.
- The stage for reduced motion. Its stillness, its changes of scene and a bout are read back from
  the canvas. The shake is tested only as a number.
- The keys, the address, saving, two tabs at once, a full, damaged or edited store, and fitting a
  phone down to 320 pixels wide.
- That Skip is in sight and covers no letters, on six screens from 320 by 568 up, and that the widest
  listed words have room in their buttons. A phone on its side may still have to scroll to Skip.

A save is checked as it's read. A malformed word or count loses that herd's record and no other, and
a save that isn't JSON starts the trail afresh. Neither gets a notice.
The artwork was checked by eye. The sounds run in the tests, but nobody has listened to them.

## The code

| In site/src | |
|-|-|
| rules/ | The game itself, with no vars or views |
| stage/ | The canvas. lineup, duel, debris and ambience work out a scene as plain values, and painter paints it |
| views/ | The markup around the canvas |
| game.stet, playback.stet | The state, and the clock that plays or steps through the bouts |
| pointer.stet | Turns away a click or a tap that was meant for something else |
| alphabet.stet, sound.stet | The capitals and their stones, and the tones |

The page uses Stet's look, icons, dialog, toasts, tooltips and the combobox's list. It leaves three
parts that might have fit. widgets/shortcuts is for named commands, and nearly every key here is a
letter to type. The combobox's own `<input>` can't show stones, so its list hangs off a row of
slots. extra/data_table has no use here, since the rivals are three rows of stones and not a table.
