# In-Between Face Finder

Stop-motion animators change a puppet's expression by swapping small printed faces between frames.
This page searches a made-up library of 1,152 faces for Wren, a puppet in a yellow oilskin, and
finds the ones that carry one expression smoothly into another. It runs in the browser, with no
server.

It's written in Stet, whose pages are experimental. It has only been tried in Chromium.

    stet run --watch    # serves it at http://127.0.0.1:8080, and needs Node 22.15 or later
    stet test           # runs the tests, a few of them in Chromium
    stet prove          # proves the claims
    stet release        # writes the site to site/dist

## Using it

1. Pick a starting face and an ending face, by name or by sculpting one, and the number of frames.
2. To require a mouth shape, press **+ Mouth** under its frame. To pass through another expression,
   or to keep the faces that have been shot, press **Pin**. To play the same acting faster or
   slower, press **Retime…** and give a new length.
3. Watch the loops and choose one. `P` plays or pauses, and `,` and `.` step through the frames. If
   they go out of their way, the page says whether larger steps would help.
4. Tick off, copy or print the boxes to fetch. If a face isn't in its slot, say which set has it,
   and the page searches again without it.

If nothing works, the page shows the step that blocks the shot, and offers changes that would get
round it. **Library** is where faces are sent to sets and put back, or used as an end or a pin, and
**Paint** is where batches are marked as mismatched. The shot, the marks and the ticks are saved in
this browser alone, and outlast a crash.

## The rules

- A sequence has exactly the frames that were asked for, from the starting face to the ending face.
- Each required mouth shape is on its frame, and so is each pinned face.
- No face is out on another set.
- No two faces are from batches that are marked as mismatched.
- No step is larger than the animator's limit.
- If there's no such sequence, the blocking step is shown.

**No sequence goes back to a face that it has left,** unless a frame in between is pinned to another
face, or requires a mouth that this face lacks. With frames to spare, it holds a face. This goes for
A, B and C, marked or not, and never blocks a shot, takes it off course or raises A's notch.

**Staying on course** matters more than small steps or few holds. This is the rule for a shot with
no pins.

- A face is on course if each of its five measurements lies between the starting and ending faces'
  values, or at most 1.0 mm outside them. A sequence is on course if all of its faces are.
- A required mouth makes room only for itself. For the jaw and the lips' width, the span also takes
  in the value below for each mouth that's required on an in-between frame. That one span serves
  every frame of the shot, and a mouth on the first or last frame widens nothing.

  | mm | MM | FF | EE | EH | AH | OH | OO |
  |-|-|-|-|-|-|-|-|
  | Jaw | 0.0 | 1.4 | 2.6 | 4.0 | 7.2 | 6.0 | 2.6 |
  | Lip width | 18.5 | 18.5 | 21.5 | 19.0 | 19.5 | 15.5 | 15.2 |

- If any sequence that keeps the rules is on course, every sequence that's shown is, even if that
  leaves fewer than three.
- If none is, the sequences are shown all the same, each marked "Goes out of its way", on its card
  and on its list, whether that's shown, copied or printed. Being off course never blocks a shot.
- Beside marked sequences, one button offers the lowest notch at which the shot is on course, and
  the page says that this is what it does. It changes only the limit, and keeps her ticks. If no
  notch would do, the page says "No larger step would keep this shot on course." An unmarked shot
  shows neither.

**Pins** divide a shot into stretches. The paint rule, the limit, the loops and the list still cover
the whole shot.

- On any in-between frame she can pin a face that she picks, the one that's shown there, or all that
  are shown up to there, and can unpin it. She can also unpin everything, with Undo.
- Pins are saved with the shot, and pinning and unpinning keep her ticks. Changing an end, the
  Frames slider or the limit leaves each pin on its frame. Reversing and examples treat pins as they
  treat mouths. She never loses a pin unless she removes it, or is offered Undo.
- Each stretch has its own course, by the rule above, with its own two faces as the ends and only
  the mouths that are required between them. A sequence is on course if all of its stretches are.
- A stretch from a face to itself, with no mouth required between them, holds that face. So does a
  shot with no pins, which then has just one sequence.
- A stretch goes off course only if no other faces for that stretch alone would keep it on course.
  After that, A takes each stretch at the lowest notch that it can, and B and C get one notch more
  there, within the limit.
- Where paint makes stretches compete, the fewest go off course, and then the whole shot has the
  lowest notch. If that still leaves a choice, the earlier stretch gets the lower notch.
- In a shot with pins, "Goes out of its way" gives the frames of each stretch that does. The limit
  that's offered is the lowest that brings them all on course.
- A pin blocks the shot at its frame if its face is out, lacks the mouth that's required there, or
  is mismatched with an end or an earlier pin. So does one that's left past the end, or on an end's
  frame with another face. The page says which, naming any set or other face. A blocking step can
  lead into a pin.

**Retiming** gives the shot a new length, from 3 to 36 frames, in one step when she confirms. The
Frames slider and offers such as "Use 15 frames" only add or remove frames at the end.

- Each pin and required mouth goes to the frame that's nearest to its place in the action, or the
  later of two that are as near. A place is measured from the first frame to the last, so frame 5 of
  13 becomes frame 7 of 19.
- The other frames are searched again, and the shot may be blocked, as when a pin lands on an end or
  on a mouth that it lacks.
- The ends, the limit and the ticks stay as they were. Cancelling changes nothing, and nor does
  retiming to the length that the shot already has.
- A pin or a mouth that's past the end is measured in the same way, so it never overtakes the others.
- Retiming never drops a pin or a mouth. A length can't be applied if it would put two different
  pins, or two different mouths, on one frame, or carry one that's past the end beyond frame 36. The
  dialog says which are in the way. A crowded pin never moves to a free frame, which would change
  the acting.
- Two pins of the same face, or two of the same mouth, may land on one frame, as when a hold is
  shortened. They become one, and Undo is offered.

**A blocked shot** is offered each of these that would give a sequence by itself. The blamed mouth
is the one on the blocked frame, or else the last one before it, and so is the blamed pin.

- The fewest frames that would do.
- The lowest looser notch that would do.
- The shortest move of the blamed mouth, and that of the blamed pin, by up to three frames, and
  later on a tie. Neither moves onto an end, or onto or past another pin or mouth. A pin and a mouth
  that share a frame can each move off it.
- Dropping the blamed mouth.
- The closest lookalike of the blamed pin, if that's out or mismatched, as for an end.
- Unpinning the blamed pin.

A button for both more frames and larger steps is one offer. If none of these is enough, but
unpinning one other frame is, that's offered in their place. It's the nearest such frame to the
blocked one, and the later on a tie. Otherwise unpinning the blamed pin is offered all the same, and
the page says only that the shot will still be blocked, since a **Retime…** may yet mend it.

A double click or double tap on any offer takes that offer, and changes nothing else.

**"Evenest"** goes to the sequence whose largest and smallest steps are closest. That's the range on
its card, so she can check it herself.

**One tab is worked at a time.** Other tabs follow its changes, with two limits.

- If two tabs save within a few milliseconds of each other, one change is lost with no notice. In
  Chromium that happened at 5 ms apart, and not at 20.
- An Undo frees a face even if another tab has just sent it to the same set.

The brief left these open, and they were decided like this.

- **Frames** include the two ends, and a shot has from 3 to 36. It's answered within a second.
- **A step's size** is the change in all five measurements added up: the jaw, the lips' width and
  curl, and the brows' lift and tilt. The limit is what makes "smooth" a rule. Within it, evenness
  is a preference, and between required mouths the steps may be faster or slower than elsewhere.
- **Small steps come next after staying on course.** The first sequence is searched for at the
  lowest notch of the slider at which one is on course, or if none is, at the lowest that works. The
  others get one notch (0.5 mm) more, within the limit. So loosening the limit changes the first
  sequence only when that brings it on course, which takes a larger step.
- **Mismatched paint** is kept out of the whole sequence, and not just off neighbouring frames.
- **A face can be held.** With more frames than the library has steps for, some hold a face.
- **Shortening a shot never drops a required mouth or a pin.** One that's left past the end blocks
  the shot. A pin that's left on an end's frame does no harm if it's that end's face.
- **The three sequences** aim to move everything together, to lead with the brows, and to lead with
  the mouth. The library can't always oblige, so each is named for what its faces really do. Where
  two come out the same, only the first is shown.
- **Undo** is offered for ten seconds after faces are moved, and only for the tab's latest move.
- **Ticks** last until she picks another end, or opens an example with other ends. Reversing the
  shot and taking the page's advice keep them. When ticks are cleared, an example replaces her
  shot, she unpins everything or retiming joins pins or mouths, Undo is offered until she changes
  the new shot or reloads. Nothing that leaves the shot as it is withdraws it.
- **Looking at examples** keeps the Undo that leads back to her own shot and its ticks, however many
  she opens. Changing an example makes it her own shot. Ticking its boxes doesn't, so those ticks
  may not come back.
- **A saved mark that can't be read** doesn't cost the others. The page lists it, and shows no
  sequence until the animator says that she has checked the marks. A face whose set can't be read
  stays out, on the "Unknown set". A list of marks that's missing gets the same notice, and if both
  are, the opening marks stand in. A saved shot that can't be read gives way to the first example,
  and the page says so.

## Limits

The owner has accepted these.

- Plain retiming has no Undo, and isn't offered as advice.
- A missing face that's pinned twice gets no lookalike, and lookalikes can be far off.
- A missing face keeps its tick.
- Pinning what's shown can change other frames.
- The Library's search doesn't find boxes, and a new search drops the rows that were ticked.
- Saved marks that are cut short aren't salvaged.
- A stray key in the Retime dialog can mean retyping the length.

## What's proved

These hold for any marks and shot, and any library that has the shot's ends and pins. The rules are
stated in [rules.stet](site/src/rules.stet), and a stretch in [stretch.stet](site/src/stretch.stet).

**The search** ([search.stet](site/src/search.stet),
[proofs/search.stet](site/src/proofs/search.stet))

- Every sequence that it gives keeps the first five rules. It has the right length, ends, mouths and
  pins, and no face that's out, mismatched paint or step over the limit.
- It misses nothing. If it gives no sequence, then none keeps those rules.
- No sequence that it gives goes back to a face that it could have held. That costs nothing in the
  claims below, which compare it with every sequence, including those that go back.
- If any sequence that keeps those rules is on course, so is every one that it gives. Otherwise,
  each has as few stretches off course as possible. A stretch is off course only if no other faces
  for that stretch alone would keep it on course.
- A sequence is marked as going out of its way for just the stretches that are off course. Putting
  their frames into words is only tested.
- Unless a sequence is marked, Wren's jaw and lips never go more than 1.0 mm beyond what the ends,
  the pins and the required mouths call for. In a stretch that isn't marked, the brows' lift never
  swings over 2.0 mm further than its own two faces call for.
- In a shot with pins, a stretch from a face to itself holds it, unless a mouth is required within
  it.
- At the limit that a marked shot offers, and at any looser one, the shot has sequences and none is
  marked. At every lower notch, any that it has are marked. If it offers none, that goes for every
  notch.
- The first sequence's steps fit the lowest notch of the slider that's possible without more
  stretches going off course. So do each stretch's, given the faces in the rest of that sequence.
  The other sequences are at most 0.5 mm over those notches. This says nothing of the smaller steps
  or the holds.
- Once the first sequence is on course, loosening the limit leaves it as it is.

**A blocked shot** ([blockage.stet](site/src/blockage.stet), [advice.stet](site/src/advice.stet))

- A shot gets a blockage just when it has no sequence.
- A step that's given as blocking is over the limit, and has the size that's given. Its faces, and
  those before it, keep every other rule. Nothing gets past that frame, and no choice of faces gets
  onto it by a smaller step.
- Any other reason that's given is true of the shot. If several are true, the proof doesn't say
  which is given. The reasons are these:
  - An end is out on the set that's named, or the ends' paints clash.
  - A mouth is past the end, or on an end whose face lacks it. Or every face that has it is out, or
    in paint that the rest of the shot rules out.
  - A pin is past the end, on an end that has another face, or out on the set that's named. Or it
    lacks the required mouth, or clashes with an end or an earlier pin.
- When the advice promises a sequence, each of its changes gives one, and otherwise none of them
  does. A change alters only what it names. It moves a mouth or a pin by three frames at most, and
  never onto an end, or onto or past another mouth or pin.
- If adding frames at the end would give a sequence, the advice offers the fewest that would, and if
  a looser limit would, the lowest such notch. If it takes both, it offers a pair that works, which
  needn't be the smallest.
- If moving the blamed mouth or pin like that would give a sequence, it offers the shortest such
  move, and the later on a tie. If dropping that mouth would, it offers that.
- It offers to unpin the blamed pin just when that gives a sequence, or when it promises none.
- If unpinning any one frame would give a sequence, the advice promises one.
- It touches no pin but the blamed one, unless its only offer is to unpin another. That gives a
  sequence, and is the nearest to the blocked frame that does, or the later on a tie.
- A lookalike has the same mouth as a face, and is within 3.0 mm of it. If the shot is blocked by an
  end that's out, or by the ends' paints, and a lookalike of that end would give a sequence, the
  advice promises one. If the blamed pin is out or mismatched, and a lookalike would give a
  sequence, the advice offers to pin some face that does.

The advice tries only those changes. It never tries **Retime…**, moving or replacing a pin that
isn't the blamed one, or changing another mouth. So one change may mend a shot even when no offer
does.

**Changes** ([stock.stet](site/src/stock.stet), [shot.stet](site/src/shot.stet))

- Sending faces out or putting them back changes those faces' marks and no others. Marking a pair of
  paints changes that pair, in both directions, and no other.
- Undoing one move restores the faces that are still where it put them, and leaves all other marks
  alone. Several moves and Undos in a row are only tested.
- Requiring or freeing a mouth changes only its frame, and so does pinning or unpinning a face.
  Pinning all up to a frame adds just the faces that it's given for the in-betweens up to there, and
  replaces no pin.
- Reversing swaps the ends and mirrors the mouths and the pins. Any sequence, played backward, keeps
  the reversed shot's rules, though the search may give others. A mouth or a pin that's past the end
  stays where it is.
- The Frames slider's change, and that of the limit, keep every required mouth and pin on its frame.

**Retiming** ([retiming.stet](site/src/retiming.stet))

- The retimed shot has the new length, and the same ends and limit. Each pin and required mouth is
  on the frame that's nearest to its place, or the later on a tie, and there are no others.
- None is lost, overtakes another or is pushed past the end, though two that are alike may become
  one.
- A length is refused just when two different pins or mouths would share a frame, or one would land
  beyond frame 36, and the frames that are given as the reason do so. Slowing a shot is never
  refused, unless something is past its end.
- Retiming to the length that the shot has gives the same shot. Retiming to another length and back
  may not, since each place is rounded to a frame.

**Damaged marks** ([saved_marks.stet](site/src/saved_marks.stet))

- Once the saved text has been split into entries, every entry that can be read is kept, no mark is
  made up, and every other entry is reported. Splitting it, noticing a missing list, and reading a
  single entry are only tested. Text that can't be split, as when it's cut short, is reported whole,
  and the opening marks take the place of all of hers.

**The fetch list** ([fetching.stet](site/src/fetching.stet))

- It has just the sequence's boxes and faces, each once and in order. Each box has its shelf, and
  each face its slot and just the frames that it's on. Following it puts the right face on every
  frame.

The search, the blockage and the advice always end and never panic, and nor do retiming and the
fetch list panic. That leaves out running out of memory, and says nothing of speed.

**Where the proofs stop.** They're about values, and not about the page that passes those in and
draws them. They take as given the table that says which mouth shape a face's measurements make,
which is tested at its edges, and some claims of Stet's own library. What they need of their input
is checked at run time, on every call: that the shot's ends and pins are in the library, and that no
id is negative (for the fetch list).

## What's only tested

- **Evenness,** beyond the largest step. [evenness.tests](site/src/evenness.tests) measures a shot
  between each of the 66 pairs of key faces, in 6 to 16 frames, with and without a required mouth,
  and fails if the figures get worse. With no mouth required, the first sequence averages:

  | Largest step | A step's distance from the mean step | Holds | Furthest outside the ends |
  |-|-|-|-|
  | 3.0 mm | 0.71 mm | 2.2 | 0.7 mm, and 3.0 mm at worst |

  The last figure adds up all five measurements, each of which may be 1.0 mm out and still on
  course. The library is too coarse for truly equal steps, and holds can come several in a row.
- That the route is the cheapest, unless that one goes back to a face, which is compared with trying
  every route on small cases. The one that's then given needn't be the cheapest that doesn't.
- That there's more than one sequence to choose from, and that no two are alike.
- That the hardest shots that we know of are answered within a second.
  [longest_shots.py](test/longest_shots.py) times them in Chromium, where the slowest took 0.4 s,
  directly or by way of **Retime…**.
- That the face which the advice offers is the closest that would do, and that the page has a button
  for each change. If no usable face is within 3.0 mm, the page still calls the closest one with the
  same mouth a lookalike, however far off it is.
- That the controls make the changes above, and that the page shows the search's answer, with
  "Goes out of its way" and the offer of a limit where that has the mark.
  [desk.tests](site/src/desk.tests) plays random sessions, and after each step checks every sequence
  on the page against a plain record of what was asked for.
- That each change to the shot keeps the ticks, the required mouths and the pins, or can be undone
  straight away, and that the faces which are pinned as shown are the ones on the strip.
- That Undo outlasts examples, ticks and any choice that changes nothing.
  [undo.tests](site/src/undo.tests) plays random sessions of the first two, in two tabs.
- That a double click or tap on an offer does just what one does.
  [double_presses.py](test/double_presses.py) tries that in Chromium, at three widths, one of them
  as a slow phone.
- That **Retime…** applies the retimed shot only when she confirms, keeps her ticks, offers Undo
  when two pins or mouths become one, and works by keyboard and on a phone.
- That saved marks and shots read back, and that no sequence is shown while a mark is unread.
  [killed_browser.py](test/killed_browser.py) kills Chromium three seconds after some changes, and
  finds them again. `stet test --scripts` runs it, and it needs Python 3.10 or later.
- All else that the page draws and says: the faces, the figures, the loops, the wording of a
  blockage, and the list as it's shown and copied. Page tests read those back.

The printed layout has only been looked at, apart from "Goes out of its way".

## The code

Everything is in site/src, with each module's tests and styles beside it.

| Part | Modules |
|-|-|
| The workshop | `face`, `library`, `expressions`, `stock`, `saved_marks`, `shot`, `retiming`, `stretch`, `examples` |
| The search | `rules`, `search`, `plan`, `course`, `swaps`, `reach`, `palette`, `guide`, `route`, and lemmas in `proofs/` |
| When it's blocked | `blockage`, `advice`, `wording` |
| Figures and shapes | `summary`, `fetching`, `playback`, `outline` |
| State | `desk`, `player`, `keys` |
| Views | `app`, `finder`, `shot_panel`, `retime_dialog`, `picker`, `stage`, `choices`, `blocked_panel`, `offer`, `strip`, `fetch_list`, `catalogue`, `paint_room`, `unread_notice`, `puppet` |

The search treats each frame as a stage and each face as a node, and finds the cheapest route by
dynamic programming, passing over any step that would go back to a face that could have been held.
It does that once for each widest set of batches that can be mixed. Before that, it makes a plan,
which says for each stretch whether it may go off course and how large its steps may be. In one set
of batches the stretches don't affect each other, so each is measured by itself, and the set with
the best plan wins. The same quick measure tells the advice whether a change would work.

The page uses Stet's look, data table, dialog, menus, tabs, toasts, tooltips, shortcuts and icons.
It leaves out widgets/combobox, since faces are chosen by sight and the library's table can be
searched by name or code. It leaves out extra/undo, which restores a whole earlier value, because
undoing one move has to keep the marks that were made since, perhaps in another tab.
