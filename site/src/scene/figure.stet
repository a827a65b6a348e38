// The parts that every villager is made of. A figure's origin is between its feet.
import ./motion { Pose }

// The children are everything above the legs.
pub view Figure(pose: Pose, has_boot: Bool = false, children: view()) {
  <Leg side={-1.0} lift={pose.left_lift} dip={pose.dip} has_boot={has_boot}/>
  <Leg side={1.0} lift={pose.right_lift} dip={pose.dip} has_boot={false}/>
  <g class="body" transform="translate(0 {pose.dip}) rotate({pose.lean} 0 -80)">
    // Seen from the front, a body that bends at the hips gets shorter.
    <g transform="translate(0 -80) scale(1 {1.0 - 0.3 * pose.bend}) translate(0 80)">children()</g>
  </g>
}

view Leg(side: F64, lift: F64, dip: F64, has_boot: Bool) {
  (knee_x, knee_y) = (17.0 + 26.0 * lift + 0.7 * dip, -44.0 - 30.0 * lift + dip / 2.0)
  ankle_y = -6.0 - 34.0 * lift

  <g class="leg" class.raised={lift > 0.5} transform="scale({side} 1)" fill="none">
    <path class="bare" d="M{knee_x} {knee_y} L18 {ankle_y}" stroke-width="14"/>
    <path class="breeches" d="M12 {dip - 84.0} L{knee_x} {knee_y}" stroke-width="22"/>
    <g transform="translate(18 {ankle_y}) rotate({24.0 * lift})">
      if has_boot {
        <path d="M-11-22h22v16q18 0 18 15h-40z" fill="#e7b23c"/>
        <path d="M-11 9h40M-12-22h24" stroke="#8a5a1c" stroke-width="5"/>
      } else {
        <path d="M0-6v7h12" stroke="#c4648f" stroke-width="14"/>
      }
    </g>
  </g>
}

// An arm runs from the shoulder on its elbow's side, through the elbow to the hand.
pub view Arm(elbow: (F64, F64), hand: (F64, F64)) {
  <g fill="none">
    <path class="bare" d="M{elbow.0} {elbow.1} L{hand.0} {hand.1}" stroke-width="11"/>
    <path class="sleeve" d="M{22.0 * elbow.0.sign()} -142 L{elbow.0} {elbow.1}" stroke-width="16"/>
    <circle class="skin" cx={hand.0} cy={hand.1} r="7.5"/>
  </g>
}

// The children are hair and hats, which are drawn from the middle of the face.
pub view Head(pose: Pose, children: view()) {
  (mood, bend) = (pose.mood, pose.bend)

  // In a bow it hangs in front of the chest, and stays round.
  <g
    class="head mood-{mood.name}"
    transform="translate(0 {28.0 * bend - 180.0}) scale(1 {1.0 / (1.0 - 0.3 * bend)})"
  >
    <rect class="skin" x="-7" y="18" width="14" height="16" rx="6"/>
    <circle class="skin" r="26"/>
    <path d="M-16 8h.1M16 8h.1" stroke="#e2606055" stroke-width="11"/>
    <g fill="none" stroke="#3a1f26" stroke-width="2.4">
      match mood {
        :calm => {
          <path d="M-9-1v1M9-1v1" stroke-width="5"/>
          <path d="M-5 14q5 3 10 0"/>
        }
        :glad => {
          <path d="M-13 1q4-6 8 0M5 1q4-6 8 0"/>
          <path d="M-7 12h14q-1 8-7 8t-7-8" fill="#8c2538" stroke="none"/>
        }
        :bowing => <path d="M-13 8q4 5 8 0M5 8q4 5 8 0M-4 19q4 3 8 0"/>
        :alarmed => {
          <path d="M-9-1v1M9-1v1" stroke="white" stroke-width="12"/>
          <path d="M-9 0h.1M9 0h.1" stroke-width="4.5"/>
          <path d="M0 15v3" stroke-width="8"/>
        }
      }
    </g>
    children()
  </g>
}
