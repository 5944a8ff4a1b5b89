# Reviews

Bugs 1, 2, 3, 5 and 6 below have since been fixed, and the owner has settled the questions. The
README gives the rules as they are now, and has bug 4 among its limits.

## 2027-01-09, of commit 143d3ff

All of this was seen in the built page, in Chromium. Frames count from 1. The marks are the opening
ones and the limit is 4.0 mm, unless it says otherwise.

### What I tried

- 1,690 random shots of 3 to 36 frames, with pins, mouths, other paint marks and missing faces, and
  1,034 retimings of them. I compared the page with a separate model of the README's rules: where
  each pin and mouth lands, refusals, sequences, courses, notches, fetch lists, and the offers of
  frames, steps, moves, drops and unpinning. They never differed.
- Shots that were made to be slow. None took over 0.3 s.
- Doing things twice, replacing a shot and getting it back, retiming there and back, odd text in the
  Retime dialog, the keyboard, a phone's width, the printed layout, saved text that's cut short, and
  a library with every face out.

I didn't try the two limits on using two tabs, which the owner has already accepted.

### Bugs, worst first

**1. With a box ticked, looking at two examples can lose her shot and its pins for good.**

- **Input.** On the opening shot, choose "Pin all that are shown up to here" on frame 5, and tick
  Box 9. Open the example "Good news at last", and then "“Wow!”". Press Undo.
- **Right answer.** Her own shot, with its four pins. The README says that Undo is offered until she
  changes the new shot, and she has only looked at examples. She does get her shot back if no box is
  ticked, and a test is named "Undo leads back to her own shot, however many examples she looks at".
- **What it did.** Undo gave the plain "Good news at last", with no pins, and no more Undo. The
  notice had read "An example has replaced your shot." throughout, so nothing warned her.
- Opening "Good news at last" twice does the same, though the second time changes nothing. That lost
  Glum to Overjoyed, 20 frames, with Astonished pinned on frame 11 and Box 8 ticked. In each case,
  the first example has the same ends as her shot.

**2. The page says "More is wrong than one change can mend" when one change does mend it.**

- **Input.** Glum to Calm, 24 frames, with 11-11 pinned on frame 5, and Pleased on frames 14 and 18.
- **Right answer.** Not to say that, since unpinning frame 5 alone gives three unmarked sequences.
  The README lets the advice leave out a pin that isn't the blamed one, but then has the page say
  only that the shot will still be blocked.
- **What it did.** It said "More is wrong than one change can mend", and offered only "Unpin frame
  14". Following it takes two changes, and spoils her hold on Pleased.
- It says the same of Calm to Pleased, 20 frames, with Overjoyed on 8 and Glum on 9 and 10, which
  unpinning frame 8 mends. It also does so for Glum to Overjoyed, 4 frames, with Astonished on 3,
  which one **Retime…** to 20 mends.

**3. A choice that changes nothing takes Undo away.**

- **Input.** Glum to Overjoyed, 20 frames, with Astonished pinned on frame 11. Press "Unpin all".
  Open the mouth menu on frame 3, and choose "Any mouth", which is already chosen.
- **Right answer.** Undo is still there, as the README offers it "until she changes the new shot or
  reloads". Retiming to the same length does leave it.
- **What it did.** The shot was unchanged and Undo was gone, so the pin couldn't be had back.

**4. After a stray key, the Retime dialog refuses the good length that it shows.** This one is small.

- **Input.** Press **Retime…**, and type `1`, `x`, `4`. A space or a comma in place of `x` does it too.
- **Right answer.** The field reads 14, so either 14 can be applied or the dialog says what's wrong.
- **What it did.** Retime stayed disabled, and under the 14 it said "Enter a whole number from 3 to
  36." Deleting the 4 and typing it again cleared that.

### For the owner to decide

Each of these is allowed by the README, or isn't covered by it, but could hurt.

- **Should every retiming offer Undo?** Retiming back doesn't restore a shot. "“Mum!”" has MM, AH
  and MM on frames 2, 6 and 10. Retimed to 5 and back to 12, it has them on 1, 7 and 9, and is
  blocked. Undo was never offered.
- **Should crowded pins refuse a length?** The ticket has any length from 3 to 36 applied. With
  frames 2 to 5 of "Good news at last" pinned, 8 and 7 are refused. The dialog does say why.
- **Should the advice try Retime…?** It never does. Glum to Overjoyed, 8 frames, with Astonished on
  5, is offered only steps of 6.0 mm or unpinning. Retiming to 20 keeps the pin and the limit.
- **Should a missing face that's pinned twice get a lookalike?** Send Astonished to a set in the
  ticket's case 4, where it's held from frame 9 to 13. The only offer is "Unpin frame 9", which
  leaves the shot blocked.
- **How far off may a "lookalike" be?** The closest face is offered under that name at any distance.
  48-11 to Pleased, 12 frames, offers to start on 45-11. That's 3.9 mm away, and the lip curl falls
  from 3.4 to 0.6 mm, so the smile is gone. With other paint marks I saw 5.3 mm.
- **Should the Library keep ticked rows through a new search?** Search for and tick 09-07, 10-07 and
  11-11 in turn, and move them to the Kitchen set. Only 11-11 goes, and the other two stay in the
  sequence. The count and the notice do speak of just one face.
- **Should saved marks that are cut short be salvaged?** With the last 20 characters missing, all of
  her marks give way to the opening ones, though every face's entry is whole. She's warned, and is
  shown the saved text, but has to enter them again.

## 2027-01-09, a second review, of commit ed018a4

The code is the same as above, so those four bugs are still open. This review looked where that one
didn't, in the built page in Chromium, with the same opening marks and limit.

### What I tried

- How the sequences move, and not just whether they keep the rules: every pair of key faces, each
  way, at nine lengths from 8 to 18 frames, which is 1,188 shots. I also pinned the first half of
  198 shots as shown.
- Double clicks, a held key, and dragging the Frames slider by mouse and by touch.
- The Library's search, sorting, moves and Undo, and the menus and the picker on a small phone.
- The loops' speeds, which are true and skip no frame, and printing while Undo is on offer.
- Coming back to a tab by Back or after it was frozen, while another changed the shot, and killing
  the browser six times just after changes. Nothing was lost. With storage full, the page warns her.
- 4,750 random actions, comparing the page with a newly opened one after every 25. Nothing crashed.
  They differed three times, in the Frames slider's thumb, but only my scripted events could bring
  that about, and not a mouse, a key or a touch.

### Bugs, worst first

**5. Some sequences flicker between two faces, and the page can recommend them as "Evenest".**

- **Input.** Wailing to Furious, 8 frames, with no mouths or pins. Choose C.
- **Right answer.** The spec asks for sequences that "carry one expression smoothly into another".
  With frames to spare, the README has a face held. Nothing here calls for going back and forth.
- **What it did.** It gave 01-24, 09-24, 01-24, 09-24, 17-24, 25-24, 33-19, 41-19. The brows go
  down, up and down by 0.8 mm, and on frame 3 Wren is back on her starting face. The card says
  "Evenest" and "Steps of 2.1 to 3.7 mm", with no warning.
- Astonished to Wailing, 9 frames, does it too. B is "Evenest", and opens 05-21, 05-17, 05-21, 05-17,
  though A and C never go back to a face.
- 23 of the 1,188 shots had two faces alternating like that for four frames, always in B or C. In 8
  of them that sequence was "Evenest".

**6. A double click on an offer removes a second pin, with no Undo.**

- **Input.** On the opening shot, choose "Pin all that are shown up to here" on frame 9, and change
  the ending face to Pleased. The one offer is "Unpin frame 3". Double-click it, in a window of
  1366 by 768. I tried 0.1 and 0.25 s between the clicks.
- **Right answer.** Only frame 3 is unpinned, or else Undo is offered. The README says that she
  "never loses a pin unless she removes it, or is offered Undo", and she chose only frame 3.
- **What it did.** Frames 3 and 4 were both unpinned, with no notice and no Undo. The page then read
  "Blocked at frame 9", and nothing on it said that frame 4 had been 11-11. A single click, or a held
  Enter, unpins only frame 3.

### For the owner to decide

- **Should a face keep its tick once she has said that it isn't there?** On the opening shot, tick
  Box 9, and then say that 09-07 is out on the Kitchen set. Later, put it back in its box from the
  Library. The list needs 09-07 again, and shows Box 9 as fetched, though she never had that face.
- **Should pinning what's shown leave the other frames alone?** Take Pleased to Curious, 12 frames,
  tick all seven boxes, and pin all that are shown up to frame 6. Frames 7 to 10 get other faces, and
  "7 of 7 fetched" becomes "4 of 8". Pinning the first half changed the rest of A in 168 of 198
  shots, and in 25 it called for a new box.
- **Should the Library's search find a box?** "Box 14" lists 43 faces, and none is from Box 14. It
  gives slot 14 of the other boxes. "Box 30" happens to give just that box, so the search seems to
  work. The Box filter is the way to do it, and the README promises only names and codes.
- **Does ticking a box make an example her own shot?** This is another way to the loss in bug 1, and
  the ends needn't match. Pin the opening shot up to frame 5, open "“Wow!”", tick a box, open
  "“Mum!”" and press Undo. She gets "“Wow!”", and her own shot and its pins are gone.
