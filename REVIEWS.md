# Reviews

## 2027-01-08, of 806b37e

I ran the built page in Chromium, with real mouse, key and touch events.

- I compared 120 random scenes with a model of my own: 541 steps, 1,099 walking rows, 627 contacts and 338 doorway moments. They agree, apart from one edge speed (6.74 m/s against 6.77), where the page shares a short turn's gentle start and stop in whole hundredths.
- In 60 more, I checked 41 choices from “Bring to the front” and 17 starts that were found, and undid every edit. No proved rule failed. The names of two actors in contact stayed apart in all three previews, at about 60 random places.
- I tried half-typed entries ended by 19 different controls, odd numbers, keys in menus and dialogs, two tabs, opening a file twice, replacing a scene and getting it back, files that are cut short or have overlapping cues, and printing.
- With 8 actors and 200 turns over ten minutes, an edit took under a second, and a search that found no start took under six.

### Bugs

Both are small.

**1. A narrow doorway that's brought to the front can be missing from the Doorways sheet.**

- Input: in “The Night Visitor”, move the playhead to 0:10.0, add a doorway, and set its width to 0.5 m. Its bearing reads 189°. Select Q3, and choose “Doorway 1” from “Bring to the front”. Q3 becomes 261°.
- Right answer: a row “Doorway 1 and the audience”, best at 0:48.0, that lasts to the end. By the page's own figures, 189° − 450° + 261° is exactly 0°. SPEC.md asks for these moments, and README.md says that a doorway that comes round to face the audience is listed “however narrow it is”.
- What it did: there's no row for that stop, only the earlier pass at 0:16.3. Type 190 as the doorway's bearing and then 189 again, and the row appears, though every setting reads as it did before.
- With the doorway added at 0:08.0 instead, the row is there, but says that it's in line for “0.0 s” at 0:47.7, though it stays at the front.

**2. Backspace in the open Scenery or New menu deletes whatever is selected.**

- Input: in “The Night Visitor”, select Ada and open the Scenery menu. Type “t”, as if for Tree, and then Backspace.
- Right answer: the scene is unchanged, as it is after Backspace in “Bring to the front”, in Help and in the “Replace” dialog. The key was meant for the menu.
- What it did: it deleted Ada and both of her moves, and saved that, with no message and with the menu still open. Backspace in the New menu deleted a selected turn in the same way. Undo brings them back, but only until the page is reloaded.

### For the owner to decide

These look deliberate, and I saw each of them. The disk's edge is at 3 m, the ring's at 5 m, and the limit is 0.5 m/s.

- **A walk hides the warning about standing on an edge.** The disk turns 720° over 0–20 s, so its edge runs at 1.89 m/s. Someone who stands exactly on that edge is warned. Give them a 20 s walk that ends where it begins, and the page says only “No flagged steps”, while the sheet calls their pace “Standing”. A slow walk along the edge, 5 cm from it, gets no warning either.
- **“Find a clear start” can leave someone standing on a fast edge.** The ring turns 90° over 10–16 s. An actor opens 5.2 m out at 0°, and walks to 3.1 m at 0° over 10–16 s, in the audience's view. The search reports success at 0:09.0. The flag goes, and a new standing warning appears for 0:15.0–0:16.0, at 0.79 m/s.
- **“Bring to the front” can add most of a circle to a turn of over 360°.** With a door at 100° on the disk, a clockwise 360° becomes 260°, but 361° becomes 620° and 720° becomes 980°. The ticket says “don't add a needless circle”, and SPEC.md says that such a turn is never shortened. README.md follows SPEC.md.
- **A ticked walk may go right through its bench.** One that enters a 4 m bench at one end and walks its length to sit at the other is “Meant” all the way, with no collision.
- **Nothing on the sheets says that scenery will hit scenery.** A 6 m wall on the disk that sweeps through a tree on the ring gives no row and no count. Help says that this isn't checked.
- **The operator's speed is too coarse for a slow creep.** 45° over five minutes is given as “0.03 rpm”, which would make 54°. 10° over ten minutes is given as “0.00 rpm”.
