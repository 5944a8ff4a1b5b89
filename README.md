# In-Between Face Finder

Stop-motion animators change a puppet's expression by swapping small printed faces between frames.
This page searches a made-up library of 1,152 faces for Wren, a puppet in a yellow oilskin. You
choose two faces and a number of frames. It finds up to three sequences that carry the one smoothly
into the other, plays them as loops, and lists the boxes to fetch.

It runs in the browser, with no server. It's written in Stet, whose pages are experimental, and it
has only been tried in Chromium.

## Getting started

You need Stet, and Node 22.15 or later. Run this, and open http://127.0.0.1:8080.

    stet run --watch

In a browser that hasn't used the page before, this takes Wren from a worried look to a grin.

1. Press the **Starting face**, which is Glum, and choose **Worried**.
2. Press the **Ending face**, which is Overjoyed, and choose **Grinning**.
3. Set the **Frames** slider to 8. Frame 5 still requires the mouth EH, as it did when the page
   opened.
4. Watch the three loops, and leave the first one chosen. Its card reads "A · Brows first" and
   "Steps of 1.7 to 3.0 mm".
5. Under **Boxes to fetch**, press **Copy**. You get this list:

```
Wren, Worried to Grinning, 8 frames
Box 11, shelf 2: slot 6 (frame 1); slot 7 (frame 2)
Box 19, shelf 3: slot 11 (frame 3)
Box 20, shelf 3: slot 11 (frame 4)
Box 21, shelf 3: slot 11 (frame 5)
Box 22, shelf 3: slot 11 (frame 6)
Box 24, shelf 3: slot 11 (frame 7)
Box 32, shelf 4: slot 12 (frame 8)
```

You can also print the list, or tick off each box as you fetch it. If a face isn't in its slot, say
which set has it, and the page searches again without it. If nothing works, the page shows what
blocks the shot, and offers changes that would get round it.

You can sculpt a face instead of choosing it by name. Under each frame, **+ Mouth** requires a mouth
shape, and **Pin** fixes a face there. **Retime…** plays the same acting faster or slower. `P` plays
or pauses, and `,` and `.` go through the frames. In **Library** you send faces to sets, put them
back, or use them in the shot, and in **Paint** you mark batches as mismatched.

## Some words

- A **shot** is what you ask for. Its **ends** are the starting and ending faces.
- A **step** is the change from one frame's face to the next. Its size adds up five measurements:
  the jaw, the lips' width and curl, and the brows' lift and tilt. A **hold** keeps the same face
  on.
- The **limit** is the largest step that you allow. A **notch** is a position of its slider, which
  goes from 2.0 to 8.0 mm by 0.5 mm. A sequence's notch is the lowest that its steps fit within.
- A **pin** is a face that you have fixed on a frame. Pins divide a shot into **stretches**, and a
  shot with no pins is one stretch.
- A stretch is **on course** if its faces stay on the way from its first face to its last.
- A sequence **flickers** if it returns to a face that it could have held.
- A **lookalike** of a face has the same mouth, and is within 3.0 mm of it.
- The **marks** say which faces are out on other sets, and which batches of paint are mismatched.

## What's proved

`stet prove` proves these for any shot and marks, and any library that has the shot's ends and pins.
[The rules](#the-rules) below give the details, and [rules.stet](site/src/rules.stet) states those
for a sequence.

- **Every sequence keeps the basic rules.** It has the right length, ends, mouths and pins, and no
  face that's out, mismatched paint or step over the limit. If the search finds none, none exists.
- **No sequence flickers,** so a stretch from a face to itself holds it unless a mouth is in the
  way.
- **As few stretches as possible go off course,** and a sequence carries a warning for just those.
  With no warning, the jaw and lips stay within 1.0 mm of what the ends, pins and mouths call for,
  and the brows' lift swings at most 2.0 mm further than a stretch's two faces call for. The limit
  that's offered is the lowest that removes the warnings. If none is offered, none would.
- **The first sequence has the lowest notch** that it can without more stretches going off course.
  So has each stretch, given the faces in the others. The other sequences are at most a notch over.
  Once the first is on course, a looser limit leaves it as it is.
- **A shot is blocked just when it has no sequence,** and the reason given is true, though others
  may be too. A step that's given as blocking is over the limit, and no choice of faces gets onto
  its frame by a smaller one.
- **The offers for a blocked shot do what they say.** When a sequence is promised, each offer gives
  one, and otherwise none does. Each changes only what it names. The frames, limit, moves, dropped
  mouth and unpinning are offered as the rules say. Where the rules call for a lookalike, and one
  would do, a sequence is promised.
- **An edit changes only what it names.** That covers moving faces, undoing one move, marking paint,
  setting a mouth or a pin, pinning up to a frame, and the two sliders. Reversing mirrors the mouths
  and pins, and any sequence played backward keeps the reversed shot's basic rules.
- **Retiming** puts each pin and mouth on the nearest frame, loses none, and keeps their order. It
  refuses a length just when the rules say so, and names frames that are really in the way. It never
  refuses to slow a shot, unless something is past its end.
- **The list** has just the sequence's boxes and faces, once each and in order, with their shelves,
  slots and frames.
- **A damaged mark doesn't cost the others.** Once the saved text has been split into entries, each
  that can be read is kept, each other is reported, and no mark is made up.

The search, finding what blocks a shot and finding the offers always end. Neither they, retiming nor
the list can crash, short of running out of memory.

The proofs are about values, and not about the page that passes them in and draws them. They take as
given some claims of Stet's own library, and the table of mouth shapes, which is tested at its
edges. That the ends and pins are in the library, and that no face's number is negative, is checked
on every call.

## What's only tested

`stet test` runs the tests. With `--scripts` it also tries the built page in Chromium, which needs
Python 3.10 or later.

- **The controls, and all that the page draws and says,** are read back by page tests. One follows
  the example above, and others play random sessions against a plain record of what was asked for.
- **The shot's Undo and the ticks** are only tested, and so are several moves and Undos in a row.
- **Evenness** is measured between all 66 pairs of named faces, in 6 to 16 frames. With no mouth
  required, the first sequence averages a largest step of 3.0 mm, a difference of 0.71 mm between a
  step and the mean step, and 2.2 holds. Its furthest face is 0.7 mm outside the ends on average,
  and 3.0 mm at worst, with all five measurements added up.
- **The choice of faces** is only tested: that there are several different sequences, that each is
  the best by the search's own score unless that one flickers, and that the lookalike on offer is
  the closest that would do.
- **Speed** is timed on the hardest shots that we know of. The slowest takes about half a second.
- **Saving** is tested by reading back sound and damaged text, which covers splitting it into
  entries and reading each one. A script also kills Chromium three seconds after some changes, and
  finds them again.
- **Double presses** are tried by mouse and by touch, at three widths, one of them as a slow phone.

The printed layout has only been looked at, apart from its warning.

## The rules

### Sequences

A shot has from 3 to 36 frames, counting its ends, and is answered within a second. Every sequence
keeps these basic rules.

- It has exactly the frames that you asked for, from the starting face to the ending face.
- Each required mouth and each pinned face is on its frame.
- No face is out on another set.
- No two faces are from mismatched batches, however far apart they are.
- No step is larger than the limit.

Among such sequences, staying on course comes first, then small steps, and then even ones. Between
required mouths, the steps may be faster or slower than elsewhere.

The sequences A, B and C aim to move everything together, to lead with the brows, and to lead with
the mouth. The library can't always oblige, so each is named for what its faces really do. Where two
come out the same, only the first is shown. "Evenest" goes to the one whose largest and smallest
steps, as given on its card, are closest.

A takes each stretch at the lowest notch that it can, and B and C get one notch more there, within
the limit. So a looser limit changes A only when that brings it on course. Where paint makes
stretches compete, the fewest go off course, then the whole shot has the lowest notch, and then the
earlier stretch has.

With frames to spare, a sequence holds a face. It never returns to a face that it has left, unless a
frame in between is pinned to another face, or requires a mouth that this one lacks. That never
blocks a shot, takes it off course or raises A's notch. So a shot from a face to itself, with no
pins or mouths, has just one sequence.

### Staying on course

A face is on course if each of its five measurements lies between those of its stretch's two faces,
or at most 1.0 mm outside them. A sequence is on course if all of its faces are.

A mouth that's required between a stretch's two faces widens the span of the jaw and of the lips'
width to take in the values below. That one span serves the whole stretch, and a mouth on its first
or last frame widens nothing.

| mm | MM | FF | EE | EH | AH | OH | OO |
|-|-|-|-|-|-|-|-|
| Jaw | 0.0 | 1.4 | 2.6 | 4.0 | 7.2 | 6.0 | 2.6 |
| Lip width | 18.5 | 18.5 | 21.5 | 19.0 | 19.5 | 15.5 | 15.2 |

If any sequence is on course, all that are shown are, even if that leaves fewer than three. A
stretch goes off course only if no other faces for that stretch alone would keep it on course.

Being off course never blocks a shot. Each such sequence has the warning "Goes out of its way" on
its card and on its list, whether that's shown, copied or printed. In a shot with pins, the warning
gives the frames of each stretch that does. Beside a warning, and only there, a button offers the
lowest notch that brings the whole shot on course, and it changes only the limit. If no notch would,
the page says "No larger step would keep this shot on course."

### Pins and mouths

On any frame between the ends, you can pin a face that you pick, the one that's shown, or all that
are shown up to there, which replaces no pin. You can unpin one frame, or all of them. The paint
rule, the limit, the loops and the list still cover the whole shot.

Changing an end, the Frames slider or the limit leaves each pin and mouth on its frame, even if
that's now past the end. A pin that's left on an end's frame does no harm if it's that end's face.
Reversing the shot mirrors them, apart from those past the end, and an example replaces them. You
never lose a pin unless you remove it, or are offered Undo.

### Retiming

The Frames slider, and offers such as "Use 15 frames", only add or remove frames at the end.
**Retime…** instead spreads the whole action over a new length, from 3 to 36, when you confirm.

- Each pin and mouth goes to the frame that's nearest to its place in the action, or the later of
  two that are as near. A place is measured from the first frame to the last, so frame 5 of 13
  becomes frame 7 of 19. One that's past the end is measured in the same way, so it never overtakes
  the others.
- The ends and the limit stay. The other frames are searched again, and the shot may be blocked, as
  when a pin lands on an end or on a mouth that it lacks.
- A length is refused if it would put two different pins, or two different mouths, on one frame, or
  carry one beyond frame 36. The dialog says which. A crowded pin never moves to a free frame, since
  that would change the acting.
- Two pins of the same face, or two of the same mouth, become one if they land together.
- Cancelling changes nothing, and nor does retiming to the length that the shot has. Retiming there
  and back may not restore a shot, since each place is rounded to a frame.

### Blocked shots

A shot with no sequence is blocked. The page gives the frame and one of these reasons, and names any
set or other face that's involved.

- The step into a required mouth, a pin or the ending face can't be made small enough. The page
  shows that blocking step, and the faces that lead up to it.
- An end is out, or the ends' paints are mismatched.
- A mouth is past the end, or on an end that lacks it, or every face that has it is out or
  mismatched.
- A pin is past the end, on an end that has another face, or out. Or it lacks the mouth that's
  required there, or is mismatched with an end or an earlier pin.

The page blames the mouth and the pin that are on the blocked frame, or else the last of each before
it. It offers each of these changes that would give a sequence by itself.

- It offers the fewest frames that would do, and the lowest looser notch. If it takes both, one
  button offers a pair that works, which needn't be the smallest.
- It offers the shortest move of the blamed mouth, and that of the blamed pin, by up to three
  frames, and later on a tie. Neither moves onto an end, or onto or past another pin or mouth. A pin
  and a mouth that share a frame can each move off it.
- It offers the closest lookalike that works for an end, if that's out or the ends' paints are
  mismatched. It does the same for the blamed pin, if that's out or mismatched.
- It offers to drop the blamed mouth, and to unpin the blamed pin.

If none of these is enough, but unpinning one other frame is, that's the only offer. It's the
nearest such frame to the blocked one, and the later on a tie. Otherwise, unpinning the blamed pin
is offered all the same, and the page says only that the shot will still be blocked. With nothing to
offer, it says "No small change would help." It never tries **Retime…**, moving or replacing another
pin, or changing another mouth, so one of those may yet mend the shot.

A double click or double tap on any offer takes that offer, and changes nothing else.

### Ticks and Undo

Ticks last until you pick another end, or open an example with other ends. Every other change keeps
them, such as reversing, retiming, pinning or taking any offer.

Undo is offered when ticks are cleared, when an example replaces your own shot, when you unpin
everything, and when retiming joins pins or mouths. It lasts until you change the new shot, in any
tab, or reload. Nothing that leaves the shot as it is withdraws it.

However many examples you then look at, Undo still leads back to your own shot and its ticks. An
example becomes your own shot when you change it, or bring it back by Undo. Ticking its boxes
doesn't count, so those ticks can be had back only if no other Undo was on offer. Going between
untouched examples offers no new Undo.

Moving faces between sets has its own Undo, for ten seconds, and only for the tab's latest move. It
restores the faces that are still where that move put them.

### Saving

The shot with its pins, the marks and the ticks are saved in this browser alone, and outlast a
crash. Work in one tab at a time, and the others follow its changes.

If a saved mark can't be read, the page keeps the others and lists that one. It shows no sequence
until you say that you have checked the marks. A face whose set can't be read stays out, on the
"Unknown set". If the list of faces or of paints is missing you get the same notice, and if both
are, the opening marks stand in. A saved shot that can't be read gives way to the first example, and
the page says so.

### Limits

- The library is too coarse for truly equal steps, and holds can come several in a row.
- Pinning what's shown, or reversing the shot, can change the faces on other frames.
- Retiming has no Undo unless it joins pins or mouths, and a stray key in its dialog can mean
  retyping the length.
- A missing face keeps its tick, and gets no lookalike if it's pinned twice.
- If no usable face is within 3.0 mm, the closest with the same mouth is still called a lookalike,
  however far off it is.
- The Library's search doesn't find boxes, and a new search drops the rows that were ticked.
- Saved marks that are cut short aren't salvaged. They're reported whole, and the opening marks take
  their place.
- If two tabs save within a few milliseconds of each other, one change is lost with no notice. In
  Chromium that happens at 5 ms apart, and not at 20.
- An Undo frees a face even if another tab has just sent it to the same set.

## The code

Everything is in site/src, with each module's tests and styles beside it, and its lemmas in proofs/.
`stet release` writes the site to site/dist.

| Part | Modules |
|-|-|
| The workshop | `face`, `library`, `expressions`, `stock`, `saved_marks`, `shot`, `retiming`, `stretch`, `examples` |
| The search | `rules`, `search`, `plan`, `feasibility`, `course`, `steps`, `reach`, `palette`, `guide`, `route` |
| Blocked shots | `blockage`, `change`, `advice` and its parts in advice/, `wording` |
| Figures and shapes | `summary`, `fetching`, `playback`, `outline` |
| State | `saved`, `desk`, `undo`, `player`, `keys` |
| Views | `app`, `finder`, `shot_panel`, `retime_dialog`, `picker`, `stage`, `choices`, `blocked_panel`, `offer`, `strip`, `fetch_list`, `catalogue`, `paint_room`, `unread_notice`, `puppet` |
| Helpers for tests | `samples`, `measuring`, `puzzles`, `reading`, `working`, `controls`, and browser.py and shots.py in test/ |

`feasibility` says which faces a shot can use, and how far they get. `plan` settles which stretches
may go off course, and how large each one's steps may be. `search` then finds the cheapest route
through the frames by dynamic programming, once for each widest set of batches that can be mixed. It
passes over any step that would flicker, so a route that avoids one needn't be the very cheapest.

rules.stet, puzzles.tests, `respaced` and `sizes_between` repeat the code on purpose. They check it,
so don't merge them with it.

The page uses Stet's look, data table, dialog, menus, tabs, toasts, tooltips, shortcuts and icons.
It leaves out widgets/combobox, since faces are chosen by sight and the library's table can be
searched by name or code. It leaves out extra/undo, which restores a whole earlier value, because
undoing one move has to keep the marks that were made since, perhaps in another tab.
