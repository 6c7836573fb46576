// CSS's names for colors.
import colors
import ./color { Color }

// A name has no # or bracket, so this can only match one of CSS's names, such as white.
pub fn color_named(name: Str) -> Color? {
  found = try colors.parse(name)
  Color(found.red(), found.green(), found.blue(), found.alpha())
}

// Returns the names that have exactly these four channels, in alphabetical order.
pub fn names_of(color: Color) -> [Text] { names_by_color.get(color) else [] }

const names_by_color: Map<Color, List<Text>> = index_names()

fn index_names() -> Map<Color, List<Text>> {
  var index = Map<Color, List<Text>>()
  for name in all_names.words() {
    color = color_named(name) else panic("each of these names is CSS's")
    index.get_or_insert(color, []).push(name)
  }

  index
}

// std knows each name's color, but has no list of the names.
const all_names = """
  aliceblue antiquewhite aqua aquamarine azure beige bisque black blanchedalmond blue blueviolet
  brown burlywood cadetblue chartreuse chocolate coral cornflowerblue cornsilk crimson cyan
  darkblue darkcyan darkgoldenrod darkgray darkgreen darkgrey darkkhaki darkmagenta darkolivegreen
  darkorange darkorchid darkred darksalmon darkseagreen darkslateblue darkslategray darkslategrey
  darkturquoise darkviolet deeppink deepskyblue dimgray dimgrey dodgerblue firebrick floralwhite
  forestgreen fuchsia gainsboro ghostwhite gold goldenrod gray green greenyellow grey honeydew
  hotpink indianred indigo ivory khaki lavender lavenderblush lawngreen lemonchiffon lightblue
  lightcoral lightcyan lightgoldenrodyellow lightgray lightgreen lightgrey lightpink lightsalmon
  lightseagreen lightskyblue lightslategray lightslategrey lightsteelblue lightyellow lime
  limegreen linen magenta maroon mediumaquamarine mediumblue mediumorchid mediumpurple
  mediumseagreen mediumslateblue mediumspringgreen mediumturquoise mediumvioletred midnightblue
  mintcream mistyrose moccasin navajowhite navy oldlace olive olivedrab orange orangered orchid
  palegoldenrod palegreen paleturquoise palevioletred papayawhip peachpuff peru pink plum
  powderblue purple rebeccapurple red rosybrown royalblue saddlebrown salmon sandybrown seagreen
  seashell sienna silver skyblue slateblue slategray slategrey snow springgreen steelblue tan teal
  thistle tomato transparent turquoise violet wheat white whitesmoke yellow yellowgreen
  """

test "the list has CSS's 148 names and transparent, once each, in order and in lower case" {
  names = all_names.words().list()
  expect names.size == 149 and all_names == all_names.lower_ascii()
  for at in 1..names.size { expect names[at - 1] < names[at] }
}

test "a color has a name only if all four channels match" {
  expect names_of(Color(255, 215, 0)) == ["gold"]
  expect names_of(Color(0, 255, 255)) == ["aqua", "cyan"]
  expect names_of(Color(0, 0, 0, 0)) == ["transparent"]
  expect names_of(each(Color(255, 215, 1), Color(255, 215, 0, 254), Color(255, 0, 0, 0))).is_empty()
}
