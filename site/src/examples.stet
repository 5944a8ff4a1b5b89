// Shots to start from.
import ./expressions { Expression }
import ./face { Mouth }
import ./shot { Frame, FrameCount, Shot, StepLimit }

pub table Example | label: Str {
  good_news       | "Good news at last"
  wow             | "“Wow!”"
  mum             | "“Mum!”"
  a_plan          | "Hatching a plan"
  tantrum         | "The tantrum"
  too_quick       | "Too quick to work"
}

pub fn Example.shot(self) -> Shot {
  match self {
    :good_news => between(:glum, :overjoyed, 10, 40, [(4, :eh)])
    :wow => between(:calm, :curious, 11, 40, [(1, :oo), (5, :ah)])
    :mum => between(:worried, :pleased, 12, 40, [(1, :mm), (5, :ah), (9, :mm)])
    :a_plan => between(:astonished, :sly, 10, 40, [])
    :tantrum => between(:sulky, :wailing, 10, 40, [])
    :too_quick => between(:furious, :pleased, 5, 40, [])
  }
}

fn between(
  start: Expression,
  end: Expression,
  frames: FrameCount,
  step_limit: StepLimit,
  take mouths: List<(Frame, Mouth)>,
) -> Shot {
  Shot { start: start.face(), end: end.face(), frames, step_limit, mouths: Map.of_pairs(mouths) }
}
