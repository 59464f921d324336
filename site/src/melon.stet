// How colors are drawn.
import ../../share/colors { Color }
import ../../share/history { ClosedWeek }
import ./words

// style.css has a rule for each of these values of `data-color`.
pub fn color_name(color: Color?) -> Literal {
  if color is some(it) { it.name } else { "none" }
}

// A slice of watermelon. Its rind is the lead's color, and its flesh is the team's.
pub view Melon(lead: Color?, team: Color?, width: Int = 44, is_carried: Bool = false) {
  <svg class="melon" viewBox="0 0 48 24" width={width} height={width / 2} aria-hidden="true">
    <path
      class="rind"
      class.carried={is_carried}
      data-color={color_name(lead)}
      d="M0 0a24 24 0 0 0 48 0z"
    />
    <path class="pith" d="M5 0a19 19 0 0 0 38 0z"/>
    <path class="flesh" data-color={color_name(team)} d="M7 0a17 17 0 0 0 34 0z"/>
    if team is not none {
      for angle in [-60, -20, 20, 60] {
        <ellipse cx="24" cy="10.5" rx="0.9" ry="1.6" transform="rotate({angle} 24 0)"/>
      }
    }
  </svg>
}

pub view Mark(color: Color?, is_carried: Bool = false) {
  <span
    class="mark"
    class.carried={is_carried}
    data-color={color_name(color)}
    aria-hidden="true"
  ></span>
}

// `missing` is what to say if there's no color.
pub view ColorLabel(color: Color?, missing: Str = "", is_carried: Bool = false) {
  <span class="color-label" class.muted={color is none}>
    <Mark color={color} is_carried={is_carried}/>
    {words.color_text(color, missing, is_carried)}
  </span>
}

// The rest draw a closed week, and show whether its lead's color was carried over.

// A project with no result yet gets an empty slice.
pub view WeekMelon(closed: read ClosedWeek?, width: Int) {
  <Melon
    lead={closed?.official()}
    team={closed?.team}
    width={width}
    is_carried={closed?.is_carried() else false}
  />
}

pub view OfficialMark(closed: ClosedWeek) {
  <Mark color={closed.official()} is_carried={closed.is_carried()}/>
}

pub view OfficialLabel(closed: ClosedWeek) {
  <ColorLabel
    color={closed.official()}
    missing={words.no_declaration}
    is_carried={closed.is_carried()}
  />
}
