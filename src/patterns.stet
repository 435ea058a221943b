// The two shapes that echoes can be arranged in.
import ./echoes { Echo, Pair }

pub type Shape = mirrored | parallel

// The brackets are in order of their first lines, so a mirror's outermost one is first.
pub data Arrangement { shape: Shape, brackets: List<Echo>, points: Int }

// Whether bracket `b` may come after `a`: inside it as in A B B′ A′, or in step as in A B A′ B′.
pub spec fn follows(shape: Shape, a: Pair, b: Pair) -> Bool {
  match shape {
    :mirrored => a.first < b.first < b.second < a.second
    :parallel => a.first < b.first < a.second < b.second
  }
}

pub spec fn forms(shape: Shape, brackets: [Echo]) -> Bool {
  every j in 0..brackets.size {
    every i in 0..j { follows(shape, brackets[i].pair, brackets[j].pair) }
  }
}

pub spec fn total(brackets: [Echo]) -> Int { brackets.sum(bracket => bracket.points) }

// The pairs are among the first `line_count` lines, and make the shape.
pub spec fn are_arranged(shape: Shape, pairs: [Pair], line_count: Int) -> Bool {
  (every pair in pairs { pair.first < pair.second < line_count }) and every j in 0..pairs.size {
    every i in 0..j { follows(shape, pairs[i], pairs[j]) }
  }
}
