# Locking Horns

A word puzzle on a canvas. A young triceratops faces a herd of three, and each animal has a word for
its horn. Find one word that outlasts all three, and watch the bouts play out in the dust. There's a
trail of 24 herds across four lands, and a new herd every day.

    stet run --watch    # serves it at http://127.0.0.1:8080
    stet test           # the page's tests need Chromium
    stet prove
    stet release        # writes the site to site/dist

It's written in Stet, whose pages are experimental. It has only been tried in Chromium.

## How to play

Type a word or tap its letters, and press Enter or **Charge!** To plan in shapes, put down blank
stones (the keys 1, 2 and 3), and pick from the words that fit. Backspace deletes a letter, and
Escape clears the word or skips the bouts.

| Shape | Letters | Beats |
|-|-|-|
| Round | B C D G J O P Q R S U | straight |
| Straight | E F H I L T | slanted |
| Slanted | A K M N V W X Y Z | round |

The two front letters meet. The winner stays to face the next letter, and matching shapes knock each
other out. A word wins if it has a letter left when the other has none.

## Where the brief was silent

- The word starts each of its three bouts whole, and fights all three even after a loss.
- A tie isn't a win.
- "Several" words means at least five.
- The list has about 9,000 words of three to six letters. It was written for this game, and isn't a
  whole dictionary. A herd's limit is four, five or six letters, and its rivals may be longer.
- A first word with no hints wins three stars. One or two misses or hints leave two, and more leave
  one. A repeated word costs nothing, and stars don't change once they're won.
- A word counts as soon as it's sent, so a reload doesn't take back a miss.
- Beating a herd opens the next. The daily herd follows the player's own date.
- Progress is saved in the browser. Herds come from fixed seeds, so a change to words.txt or
  rivals.txt can change them. Stars that were won are kept.

## What's proved

`stet prove` proves these of the code in site/src/rules, for every input.

- **Every letter has one shape.** It's in exactly one shape's list of letters, which the keyboard is
  drawn from, and that's the shape that it fights with.
- **A bout follows the rules above,** clash by clash from the front. Its result depends only on the
  two words, and the same word wins if they change sides.
- **Each clash removes at least one letter,** so every bout ends, in fewer clashes than it has letters.
- **A herd can be beaten.** No herd can exist unless five different words within its limit, from the
  list that it was made with, beat all three rivals. The winners that it counts are all such words.
- **A charge is fair.** It takes just the herd's listed words within the limit, and is a victory
  exactly when the word is one of those winners.
- **Hints don't mislead.** Some listed word begins with all of a herd's hinted shapes, and every
  playable word that does so wins.
- **The search for words that fit a draft** finds them all and no others, shortest first.
- **Recording a charge** awards stars only for a victory, and never changes ones already won.

## What's only tested

- That a herd is found at all, from the built-in list. The search is tried for all 24 stops, for 60
  days in a row and for two far-off dates. It's also tested that each stop is as hard as intended.
- How many stars a win earns, which herd a charge is filed under, and how far the trail is open.
- Everything that's shown: the tiles, results, commentary and map, and the staging of a bout. Tests
  check where the letters are in each scene, and read the stones' colors back from the canvas.
- The keys, saving, two tabs at once, a full or damaged store, and fitting a phone.

The artwork was checked by eye. The sounds run in the tests, but nobody has listened to them, and
the calmer stage for those who prefer reduced motion is untested.

## The code

| In site/src | |
|-|-|
| rules/ | The game itself, with no vars or views |
| stage/ | The canvas. lineup, duel and debris work out a scene as plain values, and painter paints it |
| views/ | The markup around the canvas |
| game.stet, playback.stet | The state, and the clock that plays the bouts |
| alphabet.stet, sound.stet | The capitals and their stones, and the tones |

The page uses Stet's look, icons, dialog, toasts, tooltips and the combobox's list. It leaves three
parts that might have fit. widgets/shortcuts is for named commands, and nearly every key here is a
letter to type. The combobox's own `<input>` can't show stones, so its list hangs off a row of
slots. extra/data_table has no use here, since the rivals are three rows of stones and not a table.
