// A slow model of the count, from the rules in README.md. Keep it apart from the code.
import ../night { Night }
import ../position { Position }
import ../turn { Roll }

pub fn slow_count(night: Night, rolls: [Roll]) -> Int {
  var beds: List<Position> = [night.start], still_counts = List<Bool>()
  for now, roll in rolls {
    beds.push(turn.play(night.bed, beds[now], roll)?.end else panic("it was played before"))
    still_counts.push(true)
    latest = still_counts[..now].find_last_where(counts => counts) else continue
    is_back = rolls[latest].who == roll.who and rolls[latest].toward != roll.toward
    if is_back and beds[now + 1] == beds[latest] {
      still_counts[latest] = false
      still_counts[now] = false
    }
  }

  still_counts.count(counts => counts)
}
