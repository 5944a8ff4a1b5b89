# In-Between Face Finder

Stop-motion animators change a puppet's expression by swapping small printed faces between frames.
This page searches a made-up library of 1,152 faces for Wren, a puppet in a yellow oilskin, and finds
the ones that carry one expression smoothly into another. It runs in the browser, with no server.

It's written in Stet, whose pages are experimental. It has only been tried in Chromium.

    stet run --watch    # serves it at http://127.0.0.1:8080, and needs Node 22.15 or later
    stet test           # runs the tests, a few of them in Chromium
    stet prove          # proves the claims
    stet release        # writes the site to site/dist

## Using it

1. Pick a starting face and an ending face, by name or by sculpting one, and the number of frames.
2. To require a mouth shape, press **+ Mouth** under its frame.
3. Watch the loops and choose one. `P` plays or pauses, and `,` and `.` step through the frames.
4. Tick off, copy or print the boxes to fetch. If a face isn't in its slot, say which set has it, and
   the page searches again without it.

If nothing works, the page shows the step that blocks the shot, and offers changes that would get
round it. **Library** is where faces are sent to sets and put back, and **Paint** is where batches
are marked as mismatched. The shot, the marks and the ticks are saved in this browser alone.

## The rules

- A sequence has exactly the frames that were asked for, from the starting face to the ending face.
- Each required mouth shape is on its frame.
- No face is out on another set.
- No two faces are from batches that are marked as mismatched.
- No step is larger than the animator's limit.
- If there's no such sequence, the blocking step is shown.

The brief left these open, and they were decided like this.

- **Frames** include the two ends, and a shot has from 3 to 16.
- **A step's size** is the change in all five measurements added up: the jaw, the lips' width and
  curl, and the brows' lift and tilt. The limit is what makes "smooth" a rule. Within it, evenness
  is a preference, and between required mouths the steps may be faster or slower than elsewhere.
- **Mismatched paint** is kept out of the whole sequence, and not just off neighbouring frames.
- **A face can be used again.** With more frames than the library has steps for, some hold a face.
- **Shortening a shot never drops a required mouth.** One that's left past the end blocks the shot.
- **The three sequences** aim to move everything together, to lead with the brows, and to lead with
  the mouth. The library can't always oblige, so each is named for what its faces really do. Where
  two come out the same, only the first is shown.

## What's proved

These hold for any library, shot and marks, whenever the search returns. The rules are stated in
[rules.stet](site/src/rules.stet).

- Every sequence that the search gives keeps the first five rules.
- The search misses nothing. If it gives no sequence, then none keeps those rules.
- A shot with no sequence is given a blockage. When that's a step that's too large, no choice of
  faces that keeps the rules gets past that frame.
- The boxes that are worked out for a sequence are just those that hold its faces, and each box's
  list has just the faces that the sequence needs from it.

The proofs take three small functions as given: the size of a step, the mouth shape that a face's
measurements make, and the box that a face is in. Those are only tested.

## What's only tested

- That the sequences are well balanced between even steps and staying on course. The route search
  is compared with trying every route, on small generated cases.
- That the gap which is shown is the smallest there is, that the other blockages name the right
  cause, and that the search never panics.
- That a suggested change gives a sequence when the page says so. The page also tries each
  with a search before it makes that promise.
- All that the page draws and says: the faces, the figures, the loops, the list, Undo and saving.
  Page tests read those back. The printed layout has only been looked at.

## The code

Everything is in site/src, with each module's tests and styles beside it.

| Part | Modules |
|-|-|
| The workshop | `face`, `library`, `expressions`, `stock`, `shot`, `examples` |
| The search | `rules`, `search`, `swaps`, `palette`, `guide`, `route`, and lemmas in `proofs/` |
| When it's blocked | `blockage`, `advice`, `wording` |
| Figures and shapes | `summary`, `fetching`, `playback`, `outline` |
| State | `desk`, `player`, `keys` |
| Views | `app`, `finder`, `shot_panel`, `picker`, `stage`, `choices`, `blocked_panel`, `strip`, `fetch_list`, `catalogue`, `paint_room`, `puppet` |

The search treats each frame as a stage and each face as a node, and finds the cheapest route by
dynamic programming. It does that once for each widest set of batches that can be mixed.

The page uses Stet's look, data table, dialog, menus, tabs, toasts, tooltips, shortcuts and icons.
It leaves out widgets/combobox, since faces are chosen by sight and the library's table can be
searched by name or code. It leaves out extra/undo, which restores a whole earlier value, because
undoing one move has to keep the marks that were made since, perhaps in another tab.
