// Breaks a key's sentences into lines for its picture. Lengths are in pixels.
import unicode/wrapping
import ./board { Board }
import ./direction
import ./handout
import ./lettering
import ./line_breaks
import ./puzzle { Puzzle }
import ./solver { Step }
import ./wording { Cast }

pub const type_size = 13
pub const step_indent = 30
const full_width = handout.width - 2 * handout.margin
const step_width = full_width - step_indent

// The reader's font is unknown. This leaves room for a wide one, such as DejaVu Sans.
const line_characters = 84.0

// Each paragraph is a list of lines. The `opening` ones come before the first step.
pub data Prose { opening: List<List<Text>>, steps: List<List<Text>> }

pub fn Prose.of(puzzle: Puzzle, cast: Cast) -> Prose {
  opening: List<Text> = [wording.grade_line(puzzle), wording.key_legend(cast)]
  match cast {
    :invented => Prose {
      opening: opening.map(sentence => wrapped_by_count(sentence)),
      steps: puzzle.steps.map(step => wrapped_by_count(wording.explain(puzzle.board, step))),
    }
    // A listed name may be all wide letters, so counting them won't do.
    :listed(names) => {
      marked = names.map(name => direction.marked(name))
      Prose {
        opening: opening.map(sentence => line_breaks.wrapped(sentence, type_size, full_width)),
        steps: puzzle.steps.map(
          step => line_breaks.filled(words_of(puzzle.board, step, marked), type_size, step_width)
        ),
      }
    }
  }
}

// Whether a step's lines have room for a dog's name, with the marks that may come around it.
pub fn has_room_for(name: Str) -> Bool { lettering.width("({name}),", type_size) <= step_width }

pub fn wrapped_by_count(sentence: Str) -> List<Text> {
  wrapping.at_spaces(sentence, line_characters, word => F64(word.char_count()))
}

// Cuts a step's sentence into words. A name is part of just one, even if it has spaces, so that it
// stays on one line.
fn words_of(board: Board, step: Step, names: [Text]) -> List<Text> {
  held_space = "\u{1}"  // No name has a control character.
  sentence = wording.explain(board, step, :listed(names.map(name => name.replace(" ", held_space))))
  sentence.words().map(word => word.replace(held_space, " "))
}
