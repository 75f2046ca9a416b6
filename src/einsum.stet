// The rule for `einsum`, which pairs the axes that have the same letter.
import ./axes { Axis, fits_in, names_differ, stretches_to }
import ./reshaping { BadAxis }

// The letters for one array. `dots` is how many of them come before its ellipsis, if it has one.
pub data Term { letters: List<u8>, dots: Size? } where (dots else 0) <= letters.size

pub data Formula { inputs: List<Term>, output: Term }

// Returns none if the subscripts aren't valid.
pub fn parse(subscripts: Str) -> Formula? {
  compact = subscripts.replace(" ", "")
  (given, written) = compact.cut_text("->")
  var inputs = List<Term>()
  for text in given.split(',') { inputs.push(try parse_term(text)) }
  used = inputs.flat_map(term => term.letters)

  // With no arrow, the letters that are used once are kept, in alphabetical order.
  text = written else {
    once = used.filter(letter => used.count(each => each == letter) == 1)
    return Formula { inputs, output: Term { letters: once.sorted(), dots: 0 } }
  }

  output = try parse_term(text)
  if Set.of(output.letters).size < output.letters.size { return none }
  Formula { inputs, output }
}

fn parse_term(text: Str) -> Term? {
  (before, after) = text.cut_text("...")
  letters = concat([before, after else ""])
  if not letters.all(letter => letter.is_letter()) { return none }
  Term { letters, dots: after.map(_ => Size(before.size)) }
}

spec fn describes(term: Term, shape: [Axis]) -> Bool {
  term.letters.size == shape.size or (term.dots is not none and term.letters.size < shape.size)
}

// The axis that has the term's letter at this position. Those after the dots count from the end.
spec fn lettered(term: Term, shape: [Axis], at: Int) -> Axis {
  place = if term.dots is some(dots) and at >= dots {
    shape.size - term.letters.size + at
  } else {
    at
  }

  shape.get(place) else :blank
}

// The axes that the term's ellipsis stands for.
spec fn dotted(term: Term, shape: [Axis]) -> [Axis] {
  dots = term.dots else return []
  if shape.size < term.letters.size {
    []
  } else {
    shape[dots..dots + shape.size - term.letters.size]
  }
}

// Whether each lettered axis of an array stretches to the one that `by_letter` has.
spec fn is_bound(term: Term, shape: [Axis], count: Int, by_letter: Map<u8, Axis>) -> Bool {
  every at, letter in term.letters {
    if at < count {
      by_letter.get(letter) is some(axis) and stretches_to(lettered(term, shape, at), axis)
    }
  }
}

// Returns none if the formula has another number of arrays, keeps a letter that none of them has,
// or leaves out axes that have no letter.
pub fn apply(formula: Formula, shapes: [List<Axis>]) -> List<Axis>? {
  // Axes that have the same letter never have different names, in one array or in two.
  claim if succeeds and shapes.size == formula.inputs.size {
    every one, term in formula.inputs {
      every other, other_term in formula.inputs {
        every at, letter in term.letters {
          every other_at, other_letter in other_term.letters {
            letter != other_letter
              or not names_differ(
                lettered(term, shapes[one], at),
                lettered(other_term, shapes[other], other_at),
              )
          }
        }
      }
    }
  }

  // Each axis that's kept goes to its letter's place in the result, or to the ellipsis.
  claim if succeeds and result is some(whole) {
    shapes.size == formula.inputs.size
      and describes(formula.output, whole)
      and every one, term in formula.inputs {
        describes(term, shapes[one])
          and fits_in(dotted(term, shapes[one]), dotted(formula.output, whole))
          and every at, letter in term.letters {
            every place, kept in formula.output.letters {
              letter != kept
                or stretches_to(
                  lettered(term, shapes[one], at),
                  lettered(formula.output, whole, place),
                )
            }
          }
      }
  }

  if formula.inputs.size != shapes.size { return none }
  var by_letter = Map<u8, Axis>(), unlettered = List<Axis>()
  for done, term in formula.inputs {
    invariant every one in 0..done {
      earlier = formula.inputs[one]
      describes(earlier, shapes[one])
        and fits_in(dotted(earlier, shapes[one]), unlettered)
        and is_bound(earlier, shapes[one], earlier.letters.size, by_letter)
    }

    (named, rest) = term.split(shapes[done])
    unlettered = axes.broadcast(unlettered, rest)
    for at, letter in term.letters {
      invariant is_bound(term, shapes[done], at, by_letter)
      invariant every one in 0..done {
        is_bound(formula.inputs[one], shapes[one], formula.inputs[one].letters.size, by_letter)
      }

      by_letter[letter] = axes.stretch(by_letter.get(letter) else :blank, named[at])
    }
  }

  if not formula.output.letters.all(letter => by_letter.has(letter)) { return none }
  kept = formula.output.letters.map(letter => by_letter[letter])
  dots = formula.output.dots else return if unlettered.is_empty() { kept } else { none }
  kept[..dots] + unlettered + kept[dots..]
}

// Returns the axes that have letters, and those that the ellipsis stands for.
fn Term.split(self, shape: [Axis]) -> (List<Axis>, List<Axis>) {
  claim succeeds == describes(self, shape)
  claim if succeeds {
    result.0.size == @letters.size
      and result.1 == dotted(self, shape)
      and every at, axis in result.0 { axis == lettered(self, shape, at) }
  }

  extra = shape.size - @letters.size
  if extra < 0 or (extra > 0 and @dots is none) { fail BadAxis.wrong_count(@letters.size) }
  start = @dots else 0
  (shape[..start] + shape[start + extra..], copy shape[start..start + extra])
}
