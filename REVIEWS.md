# Reviews

## 2027-01-08, of 806b37e

I ran the built page in Chromium, with real mouse, key and touch events.

- I compared 120 random scenes with a model of my own: 541 steps, 1,099 walking rows, 627 contacts and 338 doorway moments. They agree, apart from one edge speed (6.74 m/s against 6.77), where the page shares a short turn's gentle start and stop in whole hundredths.
- In 60 more, I checked 41 choices from “Bring to the front” and 17 starts that were found, and undid every edit. No proved rule failed. The names of two actors in contact stayed apart in all three previews, at about 60 random places.
- I tried half-typed entries ended by 19 different controls, odd numbers, keys in menus and dialogs, two tabs, opening a file twice, replacing a scene and getting it back, files that are cut short or have overlapping cues, and printing.
- With 8 actors and 200 turns over ten minutes, an edit took under a second, and a search that found no start took under six.

### Bugs

Both are small.

**1. A narrow doorway that's brought to the front can be missing from the Doorways sheet.**

- Input: in “The Night Visitor”, move the playhead to 0:10.0, add a doorway, and set its width to 0.5 m. Its bearing reads 189°. Select Q3, and choose “Doorway 1” from “Bring to the front”. Q3 becomes 261°.
- Right answer: a row “Doorway 1 and the audience”, best at 0:48.0, that lasts to the end. By the page's own figures, 189° − 450° + 261° is exactly 0°. SPEC.md asks for these moments, and README.md says that a doorway that comes round to face the audience is listed “however narrow it is”.
- What it did: there's no row for that stop, only the earlier pass at 0:16.3. Type 190 as the doorway's bearing and then 189 again, and the row appears, though every setting reads as it did before.
- With the doorway added at 0:08.0 instead, the row is there, but says that it's in line for “0.0 s” at 0:47.7, though it stays at the front.

**2. Backspace in the open Scenery or New menu deletes whatever is selected.**

- Input: in “The Night Visitor”, select Ada and open the Scenery menu. Type “t”, as if for Tree, and then Backspace.
- Right answer: the scene is unchanged, as it is after Backspace in “Bring to the front”, in Help and in the “Replace” dialog. The key was meant for the menu.
- What it did: it deleted Ada and both of her moves, and saved that, with no message and with the menu still open. Backspace in the New menu deleted a selected turn in the same way. Undo brings them back, but only until the page is reloaded.

### For the owner to decide

These look deliberate, and I saw each of them. The disk's edge is at 3 m, the ring's at 5 m, and the limit is 0.5 m/s.

- **A walk hides the warning about standing on an edge.** The disk turns 720° over 0–20 s, so its edge runs at 1.89 m/s. Someone who stands exactly on that edge is warned. Give them a 20 s walk that ends where it begins, and the page says only “No flagged steps”, while the sheet calls their pace “Standing”. A slow walk along the edge, 5 cm from it, gets no warning either.
- **“Find a clear start” can leave someone standing on a fast edge.** The ring turns 90° over 10–16 s. An actor opens 5.2 m out at 0°, and walks to 3.1 m at 0° over 10–16 s, in the audience's view. The search reports success at 0:09.0. The flag goes, and a new standing warning appears for 0:15.0–0:16.0, at 0.79 m/s.
- **“Bring to the front” can add most of a circle to a turn of over 360°.** With a door at 100° on the disk, a clockwise 360° becomes 260°, but 361° becomes 620° and 720° becomes 980°. The ticket says “don't add a needless circle”, and SPEC.md says that such a turn is never shortened. README.md follows SPEC.md.
- **A ticked walk may go right through its bench.** One that enters a 4 m bench at one end and walks its length to sit at the other is “Meant” all the way, with no collision.
- **Nothing on the sheets says that scenery will hit scenery.** A 6 m wall on the disk that sweeps through a tree on the ring gives no row and no count. Help says that this isn't checked.
- **The operator's speed is too coarse for a slow creep.** 45° over five minutes is given as “0.03 rpm”, which would make 54°. 10° over ten minutes is given as “0.00 rpm”.

## 2027-01-08, of f66c89a

This is a second look at the same code, at what the review above didn't try. Its two bugs are still open. I ran the built page in Chromium 156.

- I printed long sheets with the Print button, through the browser's own Save as PDF, and counted the rows on the pages. That found bug 1.
- On the screen, every row of a ten-minute scene can be scrolled to, and the three counts visit all of its 169 flagged steps, 135 collisions and 39 standing warnings.
- I dragged a piece, a start or a ✕ 54 times, on all three plans and at random moments of two turns. Each landed within 0.08 m of where it was aimed.
- I tried keys and a second finger in the middle of a drag, Ctrl+Z in fields, typing a name into “Bring to the front”, and its 40th piece on a phone 320 px wide.
- I tried full storage, going Back to the page after another tab's edit, a file with a byte order mark, and odd titles. Nothing was lost without a message.

### Bugs

**1. A sheet of 84 rows or more prints blank, or with only about 20 rows. Flagged steps and operator's cues are lost from the paper.**

- Input: in “The Night Visitor”, press Cleo's “+ Walk” 80 times, so that Walking speeds has 88 rows. Press Print, and save as PDF.
- Right answer: all 88 rows. README.md says that Print prints all five sheets, and that a printout has every row up to about 10,000. That's the limit that the ticket accepts.
- What it did: Walking speeds is its headings over blank pages, with no rows and no message. If that sheet is on the screen as Print is pressed, it has 20 rows.
- An ordinary cast gets there. Let the ring turn 3600° over 0–300 s, and have 8 actors each make six walks of 6 s between 6 m and 2 m out, in the audience's view. The page counts 96 flagged steps. The printout has none of them, and none of the 144 walking rows. Seven actors with four such walks each are enough to blank Walking speeds.
- With 83 turns, all 83 cues are printed. With 84, only 20 are. Sheets of 90 doorway moments and 90 standing warnings came out empty too. Collisions printed whole, at 135 rows.
- It's the same after `stet build` and `stet release`. The test “a printout has every flag, though the screen only draws the rows in view” passes, but a scene like its own, with 120 flags, printed 20 of them in Chromium. So check a fix on a real PDF.

**2. A doorway whose posts stand across an edge can get no warning.**

- Input: put a doorway 1 m wide at 2.85 m from the center, where the disk's edge is at 3 m.
- Right answer: “It stands across an edge, so a turn would drag it apart”, and the red outline on the plans, as other pieces get. README.md says that a doorway is its two posts, each 0.14 m by 0.32 m. Their outer corners are then 3.077 m out, so both are 7.7 cm over the edge.
- What it did: the plans draw both posts across the edge, but there's no warning and no red outline. The warning only comes at 2.9 m.
- It's also missing for that doorway at 4.85 m, which is 5 cm over the ring's edge, and for Front door in “The Night Visitor” at 2.8 m, which is 4 cm over the disk's.

### For the owner to decide

I saw each of these. The edges are at 3 m and 5 m.

- **Ctrl+Z in a field looks like Undo, but leaves other cues pushed back.** In “The Night Visitor”, type 45 in Q1's “Lasts” and press Enter, which pushes Q4 from 0:36 to 0:46. Press Ctrl+Z. The field reads 13 again, though the sheet still has 45 s. Leave the field, and Q1 is back to 13 s, but Q4 stays at 0:46, ten seconds after the Q3 that it went with. The key undoes only the typing there, and Help just calls it Undo.
- **With a limit of 0, floors that turn together can be flagged.** The disk turns 100° over 0–30 s and the ring 100° over 10–40 s, with no gentle starts or stops, so the edge between them is still from 0:10 to 0:30. A step across it at 0:16.3 is “Over the limit” at 0.01 m/s, and someone who stands 3.1 m out gets 668 standing warnings. README.md admits this rounding, but only gives a far-fetched case. A limit of 0 is how one would say “no stepping on a moving edge”.
- **A walk's “Bearing” isn't from the audience if the walk is fixed to a floor.** In “The Night Visitor”, type 0 for Ada's walk, and she ends at the side of the stage, at 270°. It's measured from the disk's notch, which the settings don't say. The only note on that field, for pieces and actors, says “Bearings go clockwise from the front”.
- **A doorway lines up through other scenery.** A door on the disk that stops at the front, right behind a 3 m wall on the ring, is listed as in line with the audience to the end.
