// Takes a letter for each frame's verdict, and returns one for each frame: L is locked, C is
// coasting and a dot is neither. A capital is a verdict that comes without being sure.
fn play(verdicts: Str, needed: LockFrames, max_coast: CoastFrames) -> Text {
  var lock = Lock.seeking(0), states = ""
  for letter in verdicts.chars {
    verdict: Verdict = match letter.lower_ascii() {
      'w' => :within
      'o' => :outside
      else => :unmeasured
    }

    lock = next(lock, verdict, letter == letter.lower_ascii(), needed, max_coast)
    states.add(match lock {
      :seeking(_) => "."
      :holding(0) => "L"
      :holding(_) => "C"
    })
  }

  states
}

test play {
  "wwww", 3, 2      => "..LL"
  "wwowww", 3, 2    => ".....L"
  "wwuwww", 3, 2    => ".....L"
  "wwwuuwuuw", 3, 2 => "..LCCLCCL"
  "wwwuuuwww", 3, 2 => "..LCC...L"
  "wwwowww", 3, 2   => "..L...L"
  "wwwuouwww", 3, 2 => "..LC....L"
  "uwuw", 1, 0      => ".L.L"
  "WWwu", 3, 2      => "..LC"
  "wwWWw", 3, 2     => "....L"
  "wwWuwww", 3, 2   => "......L"
  "wwwWwww", 3, 2   => "..L...L"
  "wwwUwww", 3, 2   => "..L...L"
}
