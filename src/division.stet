// Divides a crowded slide into parts, between its phrases.
import ./mistake { Mistake }
import ./outline { Outline, is_in_order }

// Each part lists its phrases from top to bottom. A parent may be repeated in several parts, so
// `homes` says which part each phrase first appears in.
pub data Division { parts: List<List<Size>>, homes: List<Size> }

// `heights` has the number of rows that each phrase takes, and a part has `room` rows.
pub fn divide(outline: Outline, heights: [Size], room: Size) -> Division {
  require heights.size == outline.phrases.size

  // A slide is refused only if some phrase is too tall with just its parents above it.
  claim if fails {
    any at in 0..heights.size { outline.path_to(at).sum(each => heights[each]) > room }
  }

  // A nested point's parent is in every part that the point is in.
  claim if succeeds {
    every part in result.parts { outline.has_parents(part) }
  }

  // A part has its phrases from top to bottom.
  claim if succeeds {
    every part in result.parts { is_in_order(part) }
  }

  // No phrase is left out.
  claim if succeeds {
    result.homes.size == heights.size
      and every at, home in result.homes { home < result.parts.size and result.parts[home].has(at) }
  }

  // No part overflows.
  claim if succeeds {
    every part in result.parts { part.sum(at => heights[at]) <= room }
  }

  wanted = rows_to_keep_together(outline, heights, room)
  var parts = List<List<Size>>(), homes = List<Size>(), part = List<Size>(), used = 0
  for at in 0..heights.size {
    invariant every outer in 0..at {
      if outline.encloses(outer, at - 1) { part.has(outer) }
    }

    invariant is_in_order(part) and every each in part { each < at }
    invariant used == part.sum(each => heights[each]) and used <= room

    if used + max(wanted[at], heights[at]) <= room {
      part.push(at)
      used += heights[at]
    } else {
      parts.push(part)
      part = outline.path_to(at)
      used = part.sum(each => heights[each])
      if used > room {
        fail Mistake { line: outline.phrases[at].line, problem: :too_tall }
      }
    }

    homes.push(parts.size)
  }

  parts.push(part)
  Division { parts, homes }
}

// Returns the rows that have to be free for each phrase to go on the current part. That's its whole
// family, if one part can hold it. Otherwise it's enough that the phrase isn't left at the bottom
// without its first point.
fn rows_to_keep_together(outline: Outline, heights: [Size], room: Size) -> List<Int> {
  var wanted = List.filled(heights.size, 0)
  for at in reverse 0..heights.size {
    end = outline.family_end(at)
    family = heights[at..end].sum()
    ancestors = outline.path_to(at).sum(each => heights[each]) - heights[at]
    stays_whole = end == at + 1 or ancestors + family <= room
    wanted[at] = if stays_whole { family } else { heights[at] + wanted[at + 1] }
  }

  wanted
}
