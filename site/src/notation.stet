// A short way to write a line down, front first, as in "9s 5R 2Y!!". Each word is a place's tip,
// then Y for your client, R for the rival's or s for a stranger, and then a ! for each excuse.
import ./counter { Counter }
import ./line { Line, Person }
import ./side { Side }

// The text comes from the source, and never from a player, so a mistake in it is a bug.
pub fn line_of(counter: Counter, text: Str) -> Line {
  var tips = List<u8>(), people = List<Person>()
  for word in text.split(' ') {
    letter_at =
      word.bytes.find_where(byte => not byte.is_digit()) else panic("a place has nobody in it")
    tip = word[..letter_at].to_int() else panic("a place has no tip")
    tips.push(u8(tip))
    excuses = u8(word.size - letter_at - 1)
    people.push(Person { ticket: people.size, side: side_of(word[letter_at]), excuses })
  }

  Line(counter, tips, people)
}

fn side_of(letter: u8) -> Side? {
  match letter {
    'Y' => :you
    'R' => :rival
    's' => none
    else => panic("a person must be Y, R or s")
  }
}
