import ./samples { sample_heist }

// Each pot, wherever it's drawn.
fn all_pots(heist: Heist, pose: Pose) -> List<LoosePot> {
  pose.loose + heist.street.houses().filter_map(house => {
    pose.indoors.at(house).map(grade => LoosePot { grade, at: sill(middle_of(house)) })
  })
}

test "from one frame to the next nothing jumps, and no pot is lost or made worse" {
  heist = sample_heist()
  for frame in 0..call_count(heist) * 100 {
    (now, next) = (pose_at(heist, F64(frame) / 100.0), pose_at(heist, F64(frame + 1) / 100.0))
    if now.thief is some(from) and next.thief is some(to) { expect from.is_within(0.03, to) }
    later = all_pots(heist, next)
    expect later.size == 16
    for pot in all_pots(heist, now) {
      expect later.any(
        other => other.at.is_within(0.04, pot.at) and 0 <= other.grade - pot.grade <= 1
      )
    }
  }
}
