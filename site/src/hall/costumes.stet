// Each nation's dress and flag. A head is a circle of radius 23, around the origin.
import ../rules/nations { Nation }

pub data Colors { coat: Literal, trim: Literal, skin: Literal }

pub table colors(nation: Nation) -> Colors {
  :dozania      => Colors { coat: "#e0812f", trim: "#2f7d5b", skin: "#9a6240" }
  :kipland      => Colors { coat: "#33548f", trim: "#d8453e", skin: "#f6cdb0" }
  :san_siesta   => Colors { coat: "#f4ecd8", trim: "#e0582f", skin: "#d39a68" }
  :upper_duvet  => Colors { coat: "#6fa8d6", trim: "#ffffff", skin: "#f3c4a2" }
  :lower_duvet  => Colors { coat: "#d9799c", trim: "#ffffff", skin: "#b47a50" }
  :nod          => Colors { coat: "#1f7f86", trim: "#f6d04d", skin: "#eab98f" }
  :espressia    => Colors { coat: "#5b3625", trim: "#f0d9b0", skin: "#e2ad80" }
  :torporia     => Colors { coat: "#6b7a36", trim: "#f0b93f", skin: "#87553a" }
  :pajamas      => Colors { coat: "#7fd0c4", trim: "#4a56b0", skin: "#a86f48" }
  :lethargia    => Colors { coat: "#7a4aa3", trim: "#f0b93f", skin: "#f1c9a5" }
  :hibernatia   => Colors { coat: "#a8402f", trim: "#efe3cb", skin: "#e8b996" }
  :drowsylvania => Colors { coat: "#2b2536", trim: "#c42f47", skin: "#e4e0e6" }
}

// Hats, hair and whiskers.
pub view Headgear(nation: Nation) {
  live dress = colors(nation)

  match nation {
    :dozania => {
      <path d="M-23-7C-40-30-20-50 0-40 16-56 42-34 23-7Q0-22-23-7Z" fill={@dress.coat}/>
      <path
        d="M-25-19Q-4-22 14-42M-5-16Q14-20 27-29"
        fill="none"
        stroke={@dress.trim}
        stroke-width="4"
      />
      <circle cx="-24" cy="12" r="4" fill="#f0b93f"/>
      <circle cx="24" cy="12" r="4" fill="#f0b93f"/>
    }
    :kipland => {
      <path d="M-19-16C-21-48 21-48 19-16Z" fill="#33303d"/>
      <path d="M-19-20h38" stroke={@dress.trim} stroke-width="4"/>
      <rect x="-28" y="-18" width="56" height="5" rx="2.5" fill="#33303d"/>
      <path
        d="M0 6C-7 2-10 10-17 6-13 14-4 11 0 9 4 11 13 14 17 6 10 10 7 2 0 6Z"
        fill="#b5622b"
        stroke="none"
      />
    }
    :san_siesta => {
      <ellipse cy="-18" rx="38" ry="7" fill="#efd08a"/>
      <path d="M-18-19-15-39Q0-34 15-39L18-19Q0-14-18-19Z" fill="#efd08a"/>
      <path d="M-17-23Q0-18 17-23" fill="none" stroke={@dress.trim} stroke-width="5"/>
    }
    :upper_duvet | :lower_duvet => {
      <path
        d="M-22-14C-32-4-30 12-22 14-24 4-22-6-16-14ZM22-14C32-4 30 12 22 14 24 4 22-6 16-14Z"
        fill="#54392e"
      />
      <path d="M-29-41Q0-35 29-41 24-27 29-12 0-17-29-12-24-27-29-41Z" fill="#fff"/>
      <path d="M-14-36v19M0-36v19M14-36v19" stroke={@dress.coat} stroke-width="5"/>
    }
    :nod => {
      <path d="M-20-17C-20-44 20-44 20-17L32-3Q0-22-32-3Z" fill={@dress.trim}/>
      <path d="M-20-18Q0-26 20-18" fill="none"/>
    }
    :espressia => {
      <path d="M-23-3C-28-32 28-32 23-3Q14-18 2-15-14-17-23-3Z" fill="#2e211d"/>
      <path d="M11-39C23-41 21-29 9-31" fill="none" stroke="#fff" stroke-width="3"/>
      <ellipse cy="-25" rx="18" ry="3.5" fill="#fff"/>
      <path d="M-12-42h24C12-21-12-21-12-42Z" fill="#fff"/>
    }
    :torporia => {
      <path d="M-38-12C-20-22-20-42 0-42S20-22 38-12Q0-19-38-12Z" fill="#33303d"/>
      <circle cy="-29" r="6" fill={@dress.trim}/>
    }
    :pajamas => {
      <path d="M-22-14C-20-50 26-50 35-14Q28-25 21-24L22-14Z" fill={@dress.trim}/>
      <rect x="-24" y="-19" width="48" height="8" rx="4" fill="#fff"/>
      <circle cx="35" cy="-11" r="5.5" fill="#fff"/>
    }
    :lethargia => {
      <path
        d="M-19-16C-34-14-28-2-30 2-38 16-22 22-20 13-25 2-22-8-15-15ZM19-16C34-14 28-2 30 2 38 16 22 22 20 13 25 2 22-8 15-15Z"
        fill="#eee9e4"
      />
      <path
        d="M-19-15-23-39-10-28 0-43 10-28 23-39 19-15Z"
        fill={@dress.trim}
        transform="rotate(-8)"
      />
    }
    :hibernatia => {
      <circle cx="-18" cy="-33" r="8" fill="#7a5236"/>
      <circle cx="18" cy="-33" r="8" fill="#7a5236"/>
      <path d="M-29 12C-38-50 38-50 29 12Q20 16 20-11 0-17-20-11-20 16-29 12Z" fill="#7a5236"/>
      <rect x="-21" y="-23" width="42" height="11" rx="5" fill={@dress.trim}/>
    }
    :drowsylvania => {
      <path d="M-23 0C-32-38 32-38 23 0Q19-22 0-9-19-22-23 0Z" fill="#201b29"/>
      <path d="M-10 25-36 4-27 30ZM10 25 36 4 27 30Z" fill={@dress.trim}/>
    }
  }
}

// The flag is 24 wide and 16 high, with its corner at the origin.
pub view FlagCloth(nation: Nation) {
  <rect width="24" height="16" fill={colors(nation).coat}/>
  <path d={emblem(nation)} fill={colors(nation).trim}/>
  <rect width="24" height="16" fill="none" stroke="#2c2233" stroke-opacity="0.5"/>
}

pub view Flag(nation: Nation) {
  <svg class="flag" viewBox="0 0 24 16" aria-hidden="true"><FlagCloth nation={nation}/></svg>
}

table emblem(nation: Nation) -> Str {
  :dozania      => "M0 16V11L17 0h7v5L7 16Z"
  :kipland      => "M0 6h6V0h4v6h14v4H10v6H6v-6H0Z"
  :san_siesta   => "M0 12h5a7 7 0 0 1 14 0h5v4H0Z"
  :upper_duvet  => "M0 0h24v6q-4 4-8 0-4 4-8 0-4 4-8 0Z"
  :lower_duvet  => "M0 16h24v-6q-4-4-8 0-4-4-8 0-4-4-8 0Z"
  :nod          => "M13 2.5a5.5 5.5 0 1 0 4 8 5 5 0 0 1-4-8Z"
  :espressia    => "M6 4h12c0 11-12 11-12 0Z"
  :torporia     => "M0 0 13 8 0 16Z"
  :pajamas      => "M3 0h4v16H3ZM10 0h4v16h-4ZM17 0h4v16h-4Z"
  :lethargia    => "M0 11h24v3H0Z"
  :hibernatia   => "M1 16 9 4l4 6 3-4 7 10Z"
  :drowsylvania => "M4 0h6L7 12ZM14 0h6l-3 12Z"
}
