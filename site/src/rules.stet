// The rules that every sequence has to keep. The search is proved against these, and they're never
// built into the page.
import ./face { Face, step }
import ./shot { Shot }
import ./stock { Stock }

// `ids` has the id of the face on each frame.
pub spec fn keeps_rules(faces: [Face], stock: Stock, shot: Shot, ids: [Int]) -> Bool {
  (every id in ids { 0 <= id < faces.size })
    and ids.size == shot.frames
    and ids[0] == shot.start
    and ids[ids.size - 1] == shot.end
    and (every frame, mouth in shot.mouths {
      frame < ids.size and faces[ids[frame]].pose.mouth() == mouth
    })
    and (every id in ids { not stock.is_out(id) })
    and (every a in ids {
      every b in ids { not stock.clashes(faces[a].batch, faces[b].batch) }
    })
    and (every frame in 1..ids.size {
      step(faces[ids[frame - 1]].pose, faces[ids[frame]].pose) <= shot.step_limit
    })
}
