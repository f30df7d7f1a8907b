// Draws text three lines tall with block characters, so that it can be read from a few steps away.

const page_width = 80

// A glyph is five rows of dots. Digits are square and letters are round, to tell 0 from O.
table glyph(char: Char) -> Str? {
  '0'  => "### #.# #.# #.# ###"
  '1'  => ".#. ##. .#. .#. ###"
  '2'  => "### ..# ### #.. ###"
  '3'  => "### ..# .## ..# ###"
  '4'  => "#.# #.# ### ..# ..#"
  '5'  => "### #.. ### ..# ###"
  '6'  => "### #.. ### #.# ###"
  '7'  => "### ..# ..# ..# ..#"
  '8'  => "### #.# ### #.# ###"
  '9'  => "### #.# ### ..# ###"
  'a'  => ".##. #..# #### #..# #..#"
  'b'  => "###. #..# ###. #..# ###."
  'c'  => ".### #... #... #... .###"
  'd'  => "###. #..# #..# #..# ###."
  'e'  => "### #.. ##. #.. ###"
  'f'  => "### #.. ##. #.. #.."
  'g'  => ".### #... #.## #..# .###"
  'h'  => "#..# #..# #### #..# #..#"
  'i'  => "### .#. .#. .#. ###"
  'j'  => "..# ..# ..# #.# .#."
  'k'  => "#..# #.#. ##.. #.#. #..#"
  'l'  => "#.. #.. #.. #.. ###"
  'm'  => "#...# ##.## #.#.# #...# #...#"
  'n'  => "#..# ##.# #.## #..# #..#"
  'o'  => ".##. #..# #..# #..# .##."
  'p'  => "###. #..# ###. #... #..."
  'q'  => ".##. #..# #..# #.#. .#.#"
  'r'  => "###. #..# ###. #.#. #..#"
  's'  => ".### #... .##. ...# ###."
  't'  => "### .#. .#. .#. .#."
  'u'  => "#..# #..# #..# #..# .##."
  'v'  => "#...# #...# .#.#. .#.#. ..#.."
  'w'  => "#...# #...# #.#.# ##.## #...#"
  'x'  => "#.# #.# .#. #.# #.#"
  'y'  => "#.# #.# .#. .#. .#."
  'z'  => "#### ...# .##. #... ####"
  ' '  => ". . . . ."
  '-'  => ".. .. ## .. .."
  '_'  => "... ... ... ... ###"
  '.'  => ". . . . #"
  ':'  => ". # . # ."
  '/'  => "..# ..# .#. #.. #.."
  '#'  => ".#.#. ##### .#.#. ##### .#.#."
  '→'  => "....... .....#. ####### .....#. ......."
  '↔'  => "......... .#.....#. ######### .#.....#. ........."
  else => none
}

table block(is_top: Bool, is_bottom: Bool) -> Char {
  true  | true  => '█'
  true  | false => '▀'
  false | true  => '▄'
  false | false => ' '
}

// Breaks between words to fit the page. A word that's too wide by itself isn't cut.
pub fn draw(text: Str) -> List<Text> {
  var drawn = List<Text>(), line = ""
  for word in text.split(' ') {
    longer = if line.is_empty() { "{word}" } else { "{line} {word}" }
    if not line.is_empty() and draw_line(longer).any(row => row.char_count() > page_width) {
      drawn.extend(draw_line(line))
      line = word
    } else {
      line = longer
    }
  }

  drawn + draw_line(line)
}

fn draw_line(text: Str) -> List<Text> {
  List.filled_by(
    3,
    row => "{text.char_list().map(char => slice_of(char, row)).join(" ").trim_end()}",
  )
}

// Returns one of a character's three lines. One with no glyph is shown at its usual size.
fn slice_of(char: Char, row: Int) -> Text {
  dots = glyph(char.lower_ascii()) else return if row == 1 { "{char}" } else { " " }
  rows = dots.words().list()
  var slice = ""
  for column, dot in rows[2 * row].bytes {
    slice.push_char(block(dot == '#', row < 2 and rows[2 * row + 1][column] == '#'))
  }

  slice
}
