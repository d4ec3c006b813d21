// The flooded shop, which the program opens if it's given no file.
import ./books { Books }

pub const json_file: [u8] = embed "../examples/flooded-shop.json"

pub fn flooded_shop() -> Books {
  Books.from_json(json_file) catch _ { panic("the example is valid") }
}
