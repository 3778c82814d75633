# Locking Horns

Locking Horns is a word puzzle that you play in a browser. A young triceratops faces a herd of three
rivals, and each animal has a word for its horn. You look for one word that outlasts all three, and
watch the bouts play out in the dust. There's a trail of 24 herds across four lands, a new herd every
day, and a way to make up a herd for a friend.

## Beat the first herd

You need Stet, and node 22.15 or later. Start the page from this folder:

    stet run --watch

1. Open http://127.0.0.1:8080. The first herd is BOG, JAW and VEX, and you have four slots.
2. Type HORN and press Enter. Watch its three bouts, or press **Skip**. The page says "HORN beat 1 of
   the 3. Change it, and charge again."
3. Type ABLE and press Enter. After its bouts, the page says "ABLE outlasts the whole herd!" You win
   two stars, since you missed once.
4. Press **Next herd** to go on to herd 2.

`stet test` runs the tests, which need Chromium. `stet prove` proves the claims, and `stet release`
writes the site to site/dist.

## The rules

### Bouts

Each letter is carved on a *stone* of one shape.

| Shape | Letters | Beats |
|-|-|-|
| Round | B C D G J O P Q R S U | straight |
| Straight | E F H I L T | slanted |
| Slanted | A K M N V W X Y Z | round |

The two front letters meet in a *clash*. The winner stays to face the next letter, and matching shapes
knock each other out. A word wins the *bout* if it has a letter left when the other has none, so a tie
isn't a win. Sending a word is a *charge*. The word starts each of its three bouts whole, and fights
all three even after a loss.

Your word has to be on the game's list, which has about 9,000 words of three to six letters and isn't
a whole dictionary. It also has to fit the herd's limit of four, five or six letters, though the rivals
may be longer. A herd's three rivals always differ, and at least five listed words beat them all.

### Building a word

The stones in your slots are the *draft*. Type letters or tap them, and press Enter or **Charge!** To
plan in shapes, put down blank stones with the keys 1, 2 and 3, and pick from the words that fit.
Backspace deletes a stone, and Escape clears the draft or skips the bouts.

- If the slots hold a sent word that you haven't typed in since it was sent, picked or put back, the
  next stone starts a new word. Backspace still edits it. A word that's being typed is never cleared.
- A stone that has no room is left out, and "Only 4 letters fit here." replaces the advice. Each time,
  the first Enter does nothing and a second acts as usual. The Charge! button always acts, even when
  it's pressed with Enter. The notice and the pause end when the draft changes, is replaced or is sent.
- A draft that isn't sent doesn't outlast a reload, a move or a hint. When you come back to a herd, the
  slots hold the last new word that you sent there.

### Stars, hints and sparring

A win with your first word and no hints is worth three stars. One or two misses or hints leave two, and
more leave one. A repeated word costs nothing, and stars don't change once they're won. **Hint** shows
the next shape of a winning word.

**Spar** turns sparring on and off, except during a bout. While it's on, each rival's row shows how the
draft would fare, blank stones and all: "Would win, with 2 to spare", "Would lose, with 3 standing" or
"Would tie". If it would win all three, the advice says so. A sent word shows its own results instead,
and no sparring results show while a charge plays. Sparring sends nothing, so it wins no stars and opens
no herd. It stays on through misses and hints, until a reload or a move to another herd.

Sparring is free at herds 1 to 3, and at any herd that you've beaten. Elsewhere it counts as two
misses, once for each herd. The page says so by the button until you've paid, and a copied result then
says "with sparring".

### Stepping through a bout

Any row with a result has **Step through**, which is free. Only a sent word's rows have **Watch again**.

Stepping begins before the first clash. Next and Back, or the right and left arrows, move by one clash.
The stage shows the next two stones locked together, and the row has a result only at the end. Spar,
Hint, the sent words and the rows' buttons wait until you press Done or Escape. That brings back the
draft, sparring and your place on the page as they were. In a bout, a draft with a blank stone is
called "Your horn", and the stone is, for example, "Your round stone".

### Herds and their addresses

Beating a herd on the trail opens the next *stop*. The daily herd follows your own date.

| Address | Where it leads |
|-|-|
| The plain address | It opens the furthest open stop. |
| `?herd=4` | It opens that stop, if those before it are beaten. |
| `?herd=daily` | It opens today's herd. The Daily button leads to this address too. |
| `?herd=2027-03-01` | It opens that date's herd. Every past date is open, and so are today and the next two days, so that a link works in every time zone. |
| `?herd=PIZZA-TACO-CURRY` | It opens a friend's herd. |

Any other `?herd=` is refused, even an empty one. It leads to the furthest open stop, and the page says
"That herd can't be opened." until you dismiss that, charge or move.

The address names the herd after a move or a charge. At a daily herd, a charge, a hint or paying to spar
puts the date in it. A copied result's link always has the date, or a friend's rivals in capitals.

To dare a friend, write three rivals in the address. Each has three to seven letters from A to Z, and
needn't be a listed word. Small letters mean the same as capitals, and another order is another herd.
The link is refused unless the three differ and five listed words beat them all, so open it before you
send it. A friend's herd is open to everyone, is set in Fern Flats, and plays like a daily herd, with a
limit of five letters. It adds no stars to the trail.

### Saving

Progress is saved in the browser. Every stop, date and friend's herd has its own *record* of tries,
hints, stars and whether sparring was paid for, even if its rivals also stand somewhere else. A word or
sparring's price is saved at once, so a reload takes nothing back.

A saved try that doesn't fit its herd still counts as one miss, and one that's over the limit isn't put
back in the slots. A winning word that's saved without stars has to be sent again. A malformed word or
count loses that herd's record and no other, and a save that isn't JSON starts the trail afresh. Neither
gets a notice.

### Keys, taps and the focus

- The slots get the focus from a typed letter, a click on a word that fits, and a click or a tap on
  Hint, a key, Clear or Delete a letter. A tap on those last three acts once and moves no key, even if
  the slots are out of sight. A click on Spar leaves the focus alone, so Enter still sends the word.
- At the keyboard, Hint keeps the focus until the last hint, and then the slots get it. Each press takes
  one hint, even if it's held down. The repeats of a held Enter never pick or send a word.
- A double click or tap on a word that fits picks the word that it began on, and sends nothing. Two taps
  in one place within half a second are a double tap. Quick taps on two sent words are two picks.
- For a second after the bouts end or are skipped, a tap or a click within 10 pixels of where Skip was
  doesn't pay for sparring, take a hint or send a word. Anything else there acts as usual.

### Screens

On a narrow screen, a bout's panel moves above the herd's while it plays, to keep Skip in sight. On a
phone, the sent words are below the keys, so that the rows, slots and keys fit on the screen together.
With reduced motion, only the bouts move on the stage, and a clash doesn't shake it.

## Limits

- Stet's pages are experimental, and this one has only been tried in Chromium.
- A browser that's killed may forget the last minute of play.
- With a very large default font, the rows' results can overlap.
- A phone on its side may have to scroll to Skip.
- The one-second guard is for Skip alone. On a phone, a slow second tap on Done's lower edge can land on
  Hint.

## What's proved

`stet prove` proves these of the code in site/src/rules, for every input. The proofs stop at that
folder's edge. They don't say that the page hands the rules the right herd, words and progress, that it
clears the draft or the save only when it should, or that it draws and heeds what the rules return.

- **Every letter has one shape,** and the rules give that same shape to its key, its stone and its
  clashes.
- **Every bout follows the rules above,** whether it's sent or sparred. Only the shapes decide it, and
  the same side wins if they change places. Each clash removes at least one letter, so a bout ends in
  fewer clashes than it has letters.
- **A charge is fair.** It takes just the listed words within the limit, fights each of the three rivals
  in turn, and is a victory exactly when the word beats them all.
- **Every herd can be beaten.** Its three rivals differ, at least five different listed words within its
  limit beat them all, and the winners that it counts are all such words.
- **Adding words moves no herd.** Every herd keeps the rivals, limit and hints that the original list
  gives it, and its playable words stay in order from A to Z.
- **The search for a herd ends,** with one that's as hard as intended or else the reserve. It can't
  crash, except in making the reserve, which is only tested.
- **The draft stays within the limit,** whatever is typed or saved, and spells exactly its letters. A
  stone starts a new word, goes on the end or is left out just as "Building a word" says. Asking for the
  herd that's on the stage keeps the draft.
- **After a word is cut short, one press of Enter is turned away,** and the next acts. Deleting a stone,
  or replacing or sending the draft, ends that pause. A held Enter's repeats are always turned away.
- **The search for words that fit** finds them all and no others, shortest first.
- **Hints don't mislead.** Once they're all taken, some listed word within the limit begins with those
  shapes, and every such word wins.
- **Sparring never lies.** Any listed word with exactly the draft's shapes has the same clashes and
  outcomes when it's sent. Sparring gives three bouts whenever it's on and the draft has a stone, but
  none while there's a price to pay. Switching it leaves the draft alone, and it's off on arrival.
- **Sparring's price is two misses, paid at most once for a herd,** and never where it's free. Paying
  adds no try, changes no stars that were won, and opens no herd.
- **Only a victory wins stars,** as many as the rules above give, and playing on never changes them. A
  charge, a hint or paying to spar changes no other herd's record, so a friend's herd opens no stop.
- **A stop is open exactly when all those before it are beaten,** and a friend's herd always is. An open
  herd's link leads back to it, and isn't refused. A shut stop's link is refused, and a refused link or
  the plain address leads to the furthest open stop.
- **A daily herd's link works from two days before its date,** and no link opens it sooner.
  `?herd=daily` names today's.
- **A friend's link gives the same herd on any day,** with its rivals in order and a limit of five.
  Three rivals of three to seven letters, in either case, are refused only if two are the same or fewer
  than five words of the original list beat them all. No other name opens a friend's herd.

## What's only tested

- **Saving and the copied result are only tested,** so nothing proves that a record comes back after a
  reload. The tests try two tabs at once, and a full, damaged or edited store.
- **Tests pin which herd is where.** They name the rivals, limit and hints of all 24 stops and six dates.
  Fingerprints pin words.txt, rivals.txt, every day from 2027 to 2029, and 366 dates from the year 0 to
  9993. An edit to the search that moved only other dates would get past.
- **Tests try the search and the list.** No stop needs the reserve, and nor do 60 days in a row.
  Generated dates get the intended hardness, and the reserve is tried at each limit. The list is read as
  it's written, with over 9,000 words and none twice.
- **Tests play the page** to check the rules above, from the keys, taps and focus to sparring, stepping,
  the trail's stars and the address. Only they check that the page goes by your own date, that it refuses
  a mistyped link or a date that's impossible or too far ahead, and that it says so.
- **Tests read back what's shown,** including the stones' colors on the canvas and the stage for reduced
  motion. The shake is tested only as a number.
- **Tests measure the layout** down to 320 pixels wide. At 360 by 640, the rows, slots and keys fit
  together after twenty tries and five hints, and stepping stays in sight. The keys stay still at six
  widths, Skip is in sight and covers no letters on six screens, and the widest words fit their buttons.

The artwork was checked by eye. The sounds run in the tests, but nobody has listened to them.

## Adding a word

1. Put the word in site/src/rules/added_words.txt, in capitals. It needs three to six letters, and
   mustn't be listed already.
2. Run `stet test`. A test that counts or names the words that fit or win may need its new answer.

A herd must never change under a player's saved tries and hints. So its rivals and hints come from a
fixed seed and the original list, words.txt. A date takes about eight draws, and if 250 found no herd
that's as hard as intended, the *reserve* of GIANT, THUMP and BOULDER would stand in. The original list
also decides whether five words beat a friend's herd, so a link that's refused today isn't opened
tomorrow. Added words are offered, sent and counted like any other, even if that makes a herd easier.

Never edit words.txt, rivals.txt, the terms or the search. If a test of the herds in trail.tests or
muster.tests fails, the edit could move a herd, so change the edit and not the test.

## The code

| In site/src | What it does |
|-|-|
| rules/ | These are the game's rules and their claims, with no vars or views. |
| game.stet, playback.stet | They hold the state at one herd, and play or step through its bouts. |
| save.stet, address_bar.stet, calendar.stet | They keep the progress, the address and today's date. |
| travel.stet | It moves the player to another herd. |
| focus.stet, pointer.stet | They give the slots the focus, and turn away a late tap on Skip. |
| app.stet, views/ | They draw the markup around the canvas, and hear the keys. |
| stage/ | It works out each scene as plain values, and paints it on the canvas. |
| alphabet.stet, sound.stet | They have the capitals with their stones, and the tones. |

A file's tests are beside it. enter.tests and friends_herd.tests each follow one subject across several
files, and helpers.tests has what the page's tests share. The spec functions and the tests' models are
kept apart from the code that they check, even where they look alike, so that one slip can't change both.

The page uses Stet's look, icons, dialog, toasts, tooltips and the combobox's list. It leaves three
parts that might have fit. widgets/shortcuts is for named commands, and nearly every key here is a
letter to type. The combobox's own `<input>` can't show stones, so its list hangs off a row of slots.
extra/data_table has no use here, since the rivals are three rows of stones and not a table.
