// A property's groups, and their order: the largest first, and then by their values.
import ./event { Label }

// Returns the positions of the first `limit` groups, in order. `sizes` has how many people have
// each label.
pub fn leading(sizes: Map<Label, Int>, limit: Size) -> List<Int> {
  var best = Heap<(Rank, Int)>()  // The one that would be shown last is on top.
  for at in 0..sizes.size {
    group = (rank(sizes.key_at(at), sizes.value_at(at)), at)
    if best.size < limit {
      best.push(group, (a, b) => a > b)
    } else if best.peek() is some(last) and group < last {
      best.replace_first(group, (a, b) => a > b)
    }
  }

  best.into_list().sorted().map(((_, at)) => at)
}

// The kinds of value, in their order.
type Kind = no | yes | negative | zero | positive | text | missing

// A lesser rank comes first. Numbers are ranked by their digits, since `compare` reads all of a
// long one each time, and one group may be compared with a million others.
data Rank { negated_size: Int, kind: Int, exponent: Int = 0, bytes: List<u8> = [] }
Rank is Ordered

fn rank(label: Label, size: Int) -> Rank {
  match label {
    :missing => Rank(size, :missing)
    :bool(flag) => Rank(size, if flag { :yes } else { :no })
    :text(text) => Rank { ..Rank(size, :text), bytes: copy text.bytes }
    :number("0") => Rank(size, :zero)
    :number(number) => {
      (exponent, digits) = scientific(number.trim_prefix("-"))
      if not number.starts_with("-") {
        return Rank { ..Rank(size, :positive), exponent, bytes: digits }
      }

      // This reverses the order. The last byte puts -1 after -1.5, whose digits begin the same.
      Rank {
        ..Rank(size, :negative),
        exponent: -exponent,
        bytes: digits.map(digit => ~digit) + [255],
      }
    }
  }
}

fn Rank.new(size: Int, kind: Kind) -> Rank { Rank { negated_size: -size, kind: Int(kind) } }

// Writes a positive number as 0.DIGITS times 10 to a power, with no zero at either end of the
// digits.
fn scientific(number: Str) -> (Int, List<u8>) {
  (mantissa, written) = number.cut('e')
  power = (written else "0").to_int() else panic("a Number's exponent fits in an Int")
  (whole, fraction) = mantissa.cut('.')
  digits = whole + (fraction else "")
  (power + whole.size - digits.skip(0, "0"), copy digits.trim_chars("0").bytes)
}
