// The animals. Each stands on the ground, and whatever it has found is at the origin.
import ./plants { Stem }

const black = "#2b2a30"

pub view Ibis() {
  <Stem d="M26-46L23-24 25 0h-8M35-46L42-25 39 0h-8" color="#55505a" thickness={1.4}/>
  <path d="M48-74Q70-66 74-44L66-50 66-41 58-48 54-42 42-52Z" fill={black}/>
  <path d="M2-72C14-92 46-88 62-58C48-40 16-38 2-62Z" fill="#fffdf5"/>
  <path d="M18-72Q26-52 56-57M30-68q8 6 22 6M34-75q8 6 17 7" fill="none" stroke-width="0.6"/>
  <path d="M7-76C-6-86-22-80-22-60Q-22-50-15-50Q-9-52-12-62C-12-72-4-70 4-61Z" fill={black}/>
  <path d="M-21-54Q-22-22 0 0Q-15-24-13-53Z" fill="#55505a"/>
  <circle cx="-17" cy="-59" r="1.5" fill="#f3e3bd" stroke="none"/>
}

pub view Hoopoe() {
  <path d="M22-22L19 0h-7M30-22L31 0h-7" fill="none" stroke-width="1.8"/>
  <path d="M44-36L76-30 73-19 40-25Z" fill={black}/>
  <path d="M60-33l5 1-2 11-5-1Z" fill="#fffdf5"/>
  for turn in [-52, -30, -8, 14, 36, 58] {
    <g transform="translate(-4 -62) rotate({turn})">
      <path d="M0 0L-4-26Q0-38 4-26Z" fill="#eba055"/>
      <path d="M-4-26Q0-38 4-26Z" fill={black}/>
    </g>
  }
  <path d="M-14-58Q-34-50-44-34Q-30-47-12-52Z" fill="#55505a"/>
  <path d="M-15-58C-13-72 4-72 8-56Q36-56 50-30C30-12-2-20-7-46Q-15-50-15-58Z" fill="#eeb277"/>
  <path d="M12-49Q38-56 56-29Q20-20 12-49Z" fill={black}/>
  <path d="M23-49L18-39M32-47L26-32M40-43L36-29M47-37L45-29" stroke="#fffdf5" stroke-width="3.2"/>
  <circle cx="-7" cy="-59" r="1.5" fill={black}/>
}

pub view Scarab() {
  <circle cx="-22" cy="-27" r="27" fill="#b08a52"/>
  <path d="M-38-36l7-3M-26-45l7 2M-30-24l8 3M-40-18l4 4M-18-12l7-3M-16-32l5 4" stroke-width="0.7"/>
  <g transform="translate(27 -36) rotate(42)">
    <path d="M-14 6L-26 10-38 8M-6 6L-10 18-20 22M14 6L16 16 29 20" fill="none" stroke-width="2.4"/>
    <path d="M24-5L34-3 33 0 38 1 35 4 38 7 22 8Z" fill="#2f6a6c"/>
    <path d="M-26 6C-28-16-4-20 9-14V8Z" fill="#3d8c88"/>
    <path d="M10-14Q26-12 26 7L10 8Z" fill="#57a79a"/>
    <path
      d="M-22 0Q-12-8 7-5M-18-8Q-8-14 6-10M-20 4L7 2"
      fill="none"
      stroke="#b5e0cf"
      stroke-width="0.7"
    />
  </g>
}

pub view Toad() {
  <Stem d="M-20-22L-26-2h-8" color="#94a05a" thickness={4.0}/>
  <path d="M-44-44Q-36-60-16-56C14-58 42-36 42-10Q20 2-6-8Q-32-18-44-44Z" fill="#b3b86e"/>
  <path d="M-43-42Q-30-37-18-39Q-14-18 10-5Q-30-8-43-42Z" fill="#efe6b8"/>
  <path d="M40-6C48-30 14-38 10-20Q10-12 24-6L6-3 2 0H36Z" fill="#a3ab60"/>
  <Stem d="M-6-30L-2-15-10-2h-9" color="#b3b86e" thickness={5.0}/>
  for index, (x, y) in [(-6, -48), (8, -44), (20, -39), (6, -35), (22, -23), (32, -17)] key index {
    <ellipse cx={x} cy={y} rx="4" ry="2.8" fill="#667437" stroke-width="0.4"/>
  }
  <circle cx="-25" cy="-54" r="7" fill="#e6b542"/>
  <ellipse cx="-25" cy="-54" rx="4.2" ry="2.2" fill={black}/>
}

pub view Snail() {
  <path d="M-40-20Q-48-34-58-38M-36-21Q-36-36-42-46" fill="none" stroke-width="1.4"/>
  <path d="M48 0H-36C-52-4-48-24-34-22L-18-14H24Z" fill="#c8bfa4"/>
  <path d="M24-58L45-58 36-36Z" fill="#b9823f"/>
  <circle cx="5" cy="-38" r="31" fill="#d9ae62"/>
  <path d="M-18-30C-24-60 20-72 29-44" fill="none" stroke="#96602c" stroke-width="3"/>
  <path
    d="M4-7C-18-20-14-54 10-55C30-54 30-28 14-28C2-29 3-45 13-45Q20-42 15-37"
    fill="none"
    stroke-width="1.3"
  />
}
