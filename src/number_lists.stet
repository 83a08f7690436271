// The lists that `tune` takes, such as 10,0,3. Each is sorted, and a repeat counts once.
import ./forecast { Window }
import ./ranking { Allowance }

pub data Allowances { items: List<Allowance> }
pub data Windows { items: List<Window> }

pub Allowances is Shown {
  fn text(self) -> Text { @items.map(item => "{item}").join(",") }
}

pub Windows is Shown {
  fn text(self) -> Text { @items.map(item => "{item}").join(",") }
}

pub Allowances is FromText {
  misfit = "must be whole numbers of 0 or more, with commas between them and no leading zeros"

  fn read(text: Str) -> Allowances? {
    Allowances { items: try read_list(text, number => Allowance.of(number)) }
  }
}

pub Windows is FromText {
  misfit = "must be whole numbers of 2 or more, with commas between them and no leading zeros"

  fn read(text: Str) -> Windows? {
    Windows { items: try read_list(text, number => Window.of(number)) }
  }
}

fn read_list<T: Copy + Ordered>(text: Str, check: fn(Int) -> T?) -> List<T>? {
  var items = List<T>()
  for word in text.split(',') { items.push(try check(try read_item(word))) }
  items.sort()
  items.dedup()
  items
}

// A leading zero is refused, so that 1,000 isn't taken for 1 and 0.
fn read_item(word: Str) -> Int? {
  digits = word.trim_prefix("+").trim_prefix("-")
  if digits.size > 1 and digits.starts_with("0") { return none }
  word.to_int()
}
