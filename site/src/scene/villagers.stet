// The treader and her three neighbors.
import ./figure { Arm, Figure, Head }
import ./motion { Pose }

pub view Treader(pose: Pose) {
  (left, right) = (14.0 * pose.left_lift, 14.0 * pose.right_lift)

  <Figure pose={pose} has_boot={true}>
    <path
      d="M-21-112Q-48-98-60 {-64.0 - left}Q0-40 60 {-64.0 - right}Q48-98 21-112z"
      fill="#d63f45"
    />
    <path
      d="M-53 {-70.0 - left}Q0-49 53 {-70.0 - right}"
      fill="none"
      stroke="#ffd98a"
      stroke-width="4"
      stroke-dasharray="1 8"
    />
    <path d="M-15-110l-9 38q24 9 48 0l-9-38z" fill="#fff3dc"/>
    <Arm elbow={(-52.0, -128.0 - left)} hand={(-50.0 - 2.0 * left, -92.0 - 6.0 * left)}/>
    <Arm elbow={(52.0, -128.0 - right)} hand={(50.0 + 2.0 * right, -92.0 - 6.0 * right)}/>
    <rect x="-25" y="-154" width="50" height="36" rx="14" fill="#fff3dc"/>
    <path d="M-24-140q24 10 48 0l-3 32h-42z" fill="#35284d"/>
    <path d="M-5-131l10 8-10 8M5-131l-10 8 10 8" fill="none" stroke="#ffd98a" stroke-width="1.5"/>
    <Head pose={pose}>
      <path d="M-27 8q-4-34 27-34t27 34q-6-18-27-23q-21 5-27 23" fill="#4a2a22"/>
      <path d="M-28-6q0-27 28-27t28 27q-28-28-56 0M20-24l20-14-2 16 12 8-24 0z" fill="#d63f45"/>
    </Head>
  </Figure>
}

pub view Bassist(pose: Pose) {
  <Figure pose={pose}>
    <rect class="shirt" x="-35" y="-156" width="70" height="84" rx="28"/>
    <path d="M-17-152v74M17-152v74" stroke="#6b3a22" stroke-width="6"/>
    <Head pose={pose}>
      <path d="M0 6q-12-3-21 8q13 3 21-3q8 6 21 3q-9-11-21-8" fill="#f1ece4"/>
      <path d="M-27-10q0-22 27-22t27 18l10 5z" fill="#4b4458"/>
    </Head>
    <Arm elbow={(66.0, -132.0)} hand={(52.0, -168.0 + 7.0 * pose.stroke)}/>
    <g transform="translate(30 -62) rotate(11) scale(1.75)"><Viol wood="#a5501f"/></g>
    <Arm elbow={(-38.0, -104.0)} hand={(18.0 + 10.0 * pose.stroke, -82.0)}/>
  </Figure>
}

pub view Drummer(pose: Pose) {
  (x, y) = if pose.mood == :calm { (34.0, -84.0) } else { (36.0 + 7.0 * pose.stroke, -214.0) }

  <Figure pose={pose}>
    <path d="M-19-114l-24 58q43 14 86 0l-24-58z" fill="#1f8a86"/>
    <path d="M-38-65q38 12 76 0" fill="none" stroke="#fff3dc" stroke-width="3"/>
    <rect class="shirt" x="-23" y="-154" width="46" height="48" rx="14"/>
    <Arm elbow={(-46.0, -122.0)} hand={(-23.0, -106.0)}/>
    <Head pose={pose}>
      <path d="M-27 6q-4-34 27-34t27 34q-4-18-20-22q-26 2-34 22" fill="#241620"/>
      <circle cx="-4" cy="-35" r="13" fill="#241620"/>
      <path d="M-27 13h.1M27 13h.1" stroke="#ffd24d" stroke-width="8"/>
    </Head>
    <g transform="translate({x} {y}) rotate({22.0 * pose.stroke})">
      <circle cy="-19" r="20" fill="#fbe9c6" stroke="#b5432f" stroke-width="6"/>
      <circle
        cy="-19"
        r="22"
        fill="none"
        stroke="#ffd24d"
        stroke-width="8"
        stroke-dasharray="1 22"
      />
    </g>
    <Arm elbow={(48.0, y / 2.0 - 68.0)} hand={(x, y)}/>
  </Figure>
}

pub view Fiddler(pose: Pose) {
  (bow_x, bow_y) = (22.0 + 5.0 * pose.stroke, -112.0 - 14.0 * pose.stroke)

  <Figure pose={pose}>
    <rect class="shirt" x="-24" y="-156" width="48" height="80" rx="15"/>
    <path d="M-24-146l16-9v62h-16zM24-146l-16-9v62h16z" fill="#41682f"/>
    <path d="M-21-85h42" stroke="#d63f45" stroke-width="12"/>
    <Head pose={pose}>
      <path d="M-21-16q0-26 21-26t21 26z" fill="#ecc672"/>
      <path d="M-19-21h38" stroke="#8c2538" stroke-width="6"/>
      <path d="M-38-13q38-7 76 0" fill="none" stroke="#ecc672" stroke-width="7"/>
    </Head>
    <Arm elbow={(56.0, -122.0)} hand={(78.0, -156.0)}/>
    <g transform="translate(34 -151) rotate(80) scale(.72)"><Viol wood="#c9642a"/></g>
    <path d="M{bow_x} {bow_y}l27-76" stroke="#fff3dc" stroke-width="3"/>
    <Arm elbow={(-26.0, -108.0)} hand={(bow_x, bow_y)}/>
  </Figure>
}

// The bass and the fiddle are one shape in two sizes.
view Viol(wood: Literal) {
  <path
    d="M0-32c20 0 20 18 14 23q-6 6 1 12c10 9 8 29-15 29s-25-20-15-29q7-6 1-12c-6-5-6-23 14-23"
    fill={wood}
    stroke="#54250f"
    stroke-width="1.6"
  />
  <path d="M-8 2q-3 6 0 13M8 2q3 6 0 13" fill="none" stroke="#2e150c" stroke-width="1.6"/>
  <path d="M0-4v-68M0 18v10" stroke="#2e150c" stroke-width="5"/>
  <circle cy="-76" r="4.5" fill={wood}/>
  <path d="M-1-70v88M1-70v88M-5 10h10" stroke="#f6dfb0" stroke-width=".6"/>
}
