// The lists that `tune` takes, such as 10,0,3. Each is sorted, and a repeat counts once.
import ./forecast { Window }
import ./ranking { Allowance }

pub data Allowances { items: List<Allowance> }
pub data Windows { items: List<Window> }

pub Allowances is Shown {
  fn text(self) -> Text { @items.map(item => "{item}").join(",") }
}

pub Windows is Shown {
  fn text(self) -> Text { @items.map(item => "{item}").join(",") }
}

pub Allowances is FromText {
  misfit = "must be whole numbers of 0 or more, with commas between them"

  fn read(text: Str) -> Allowances? {
    Allowances { items: try read_list(text, number => Allowance.of(number)) }
  }
}

pub Windows is FromText {
  misfit = "must be whole numbers of 2 or more, with commas between them"

  fn read(text: Str) -> Windows? {
    Windows { items: try read_list(text, number => Window.of(number)) }
  }
}

fn read_list<T: Copy + Ordered>(text: Str, check: fn(Int) -> T?) -> List<T>? {
  var items = List<T>()
  for word in text.split(',') { items.push(try check(try word.to_int())) }
  items.sort()
  items.dedup()
  items
}
