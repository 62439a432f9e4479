// The villagers, in profile. Each stands on the origin, and is about 120 units tall.
import ../rules/land { Household }
import ./ink { ink }

type Hair = shaven | cropped | long

pub type Look { pub color: Literal, hair: Hair, is_gray: Bool = false }

pub const nebet = Look { color: "#b9cfa0", hair: :long, is_gray: true }

pub table look(household: Household) -> Look {
  :ipuy    => Look { color: "#f2c548", hair: :cropped, is_gray: true }
  :nakht   => Look { color: "#f08d62", hair: :cropped }
  :senet   => Look { color: "#97bdf5", hair: :long }
  :userhat => Look { color: "#cfa8ee", hair: :shaven }
  :kawit   => Look { color: "#f5a3bb", hair: :long }
  :merit   => Look { color: "#72d6bf", hair: :long }
}

// The corner of the mouth rises and falls with `trust`.
pub view Portrait(who: Look, trust: Int = 50) {
  <svg
    class="portrait"
    viewBox="-22 -124 46 46"
    aria-hidden="true"
    style.background-color={who.color}
  >
    <Figure who={who} trust={trust}/>
  </svg>
}

pub view Villager(household: Household) {
  <g stroke={ink} stroke-width="0.8" stroke-linejoin="round"><Tool household={household}/></g>
  <Figure who={look(household)} trust={50}/>
}

view Figure(who: Look, trust: Int) {
  <g
    stroke={ink}
    stroke-width="0.7"
    stroke-linejoin="round"
    stroke-linecap="round"
    fill={if who.hair == :long { "#dba269" } else { "#c47a48" }}
  >
    <path d="M-9-42L-13-3V0H3L-7-5 0-42ZM1-42L8-3V0H25L14-5 10-42Z"/>
    <path d="M-3-98V-90L-15-87Q-20-85-20-79V-46H-15L-13-76-7-58H7L12-76 19-64 37-71 35-76 21-71 17-86 6-90V-98Z"/>
    if who.hair == :long {
      <path d="M-12-78H12L7-60Q12-44 14-10H-13Q-12-46-7-60Z" fill="#fffaf0"/>
    } else {
      <path d="M-8-60H8L18-32H-12Z" fill="#fffaf0"/>
    }
    <path d="M-8-62H8V-57H-8Z" fill={who.color}/>
    <path d="M-4-90Q1-84 7-90L14-87Q1-70-12-87Z" fill="#1f6483"/>
    <path d="M-8-88Q1-77 10-88" fill="none" stroke="#f2c548" stroke-width="1.4"/>
    <Head who={who} trust={trust}/>
  </g>
}

view Head(who: Look, trust: Int) {
  <path d="M-3-96C-16-104-12-119 1-119Q11-119 11.5-109L15-102.5 12-101.5 12.6-99 11.5-97Q12-93 6-93.5L0-95Z"/>
  <g fill={if who.is_gray { "#e4e0d6" } else { "#211b1c" }}>
    match who.hair {
      :long => <path d="M12-112C8-124-13-124-14-108L-15-84H-1L1-110Z"/>
      :cropped => <path d="M12-112C8-124-14-124-14-107Q-14-97-5-95L-2-105 1-104 2-111Z"/>
      :shaven => <path d="M0-107c-5-3-5 5-1 5" fill="none"/>
    }
  </g>
  <path d="M3.5-106.5Q7-109.5 10.3-106.5Q7-104.5 3.5-106.5H2" fill="#fffaf0"/>
  <circle cx="7.4" cy="-106.8" r="1" fill="#211b1c"/>
  <path d="M12.3-98.7Q10-98.2 7.8 {-98.5 - F64(trust - 50) / 25.0}" fill="none"/>
}

// What each one holds: a honey jar, a crook, a spindle, a staff of office, a beer jar and an oar.
view Tool(household: Household) {
  match household {
    :ipuy => <path d="M32-75Q22-86 32-93L30-97H44L42-93Q52-86 42-75Z" fill="#f2c548"/>
    :nakht => <path d="M34 0V-104C34-122 54-122 52-102H48C49-116 38-116 38-104V0Z" fill="#e0bd80"/>
    :senet => <path d="M35-72V-56H28V-52H35Q27-38 36-22Q45-38 37-52H44V-56H37V-72Z" fill="#fffaf0"/>
    :userhat => <path d="M34 0V-104L28-118H44L38-104V0Z" fill="#f2c548"/>
    :kawit => <path d="M31-72H41L40-65Q54-56 36-28Q18-56 32-65Z" fill="#e08a5a"/>
    :merit => <path d="M34 0V-88Q25-104 36-126Q47-104 38-88V0Z" fill="#e0bd80"/>
  }
}
