// A palette is a set of paint batches. A sequence can't mix a mismatched pair anywhere along it,
// not just on neighbouring frames, so the search tries each palette that has no such pair.
import ./face { Batch }
import ./stock { Stock }

const palette_count = 32

// It has a bit for each batch.
pub type Palette = u8 where it < palette_count

pub fn has(palette: Palette, batch: Batch) -> Bool { (palette >> Int(batch)) & 1 == 1 }

pub fn covers(wide: Palette, narrow: Palette) -> Bool {
  claim result == every batch: Batch {
    if has(narrow, batch) { has(wide, batch) }
  }

  wide & narrow == narrow
}

pub spec fn added(palette: Palette, batch: Batch) -> Palette {
  claim every other: Batch {
    has(result, other) == (other == batch or has(palette, other))
  }

  palette | (u8(1) << Int(batch))
}

pub fn is_matched(palette: Palette, stock: Stock) -> Bool {
  claim result == every a: Batch {
    every b: Batch {
      not (has(palette, a) and has(palette, b) and stock.clashes(a, b))
    }
  }

  batches = Batch.all.filter(batch => has(palette, batch))
  batches.all(a => batches.all(b => not stock.clashes(a, b)))
}

// The matched palettes that can't take another batch. Nothing is gained by searching a narrower
// one.
pub fn widest(stock: Stock) -> List<Palette> {
  claim every palette in result { is_matched(palette, stock) }
  claim every narrow: Palette {
    if is_matched(narrow, stock) {
      any wide in result { covers(wide, narrow) }
    }
  }

  var found = List<Palette>()

  // A palette's number is higher than that of any which it covers, so the wide ones come first.
  for number in reverse 0..palette_count {
    invariant every narrow: Palette {
      if narrow >= number and is_matched(narrow, stock) {
        any wide in found { covers(wide, narrow) }
      }
    }

    palette: Palette = u8(number)
    if is_matched(palette, stock) and not found.any(wide => covers(wide, palette)) {
      found.push(palette)
    }
  }

  found
}
