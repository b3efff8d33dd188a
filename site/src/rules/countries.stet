// The eight invented countries, and who borders whom. These are the same in every contest.

pub table Country | title: Str    | code: Str | color: Literal {
  fjordania       | "Fjordania"   | "FJO"     | "#4cc3ff"
  marzipania      | "Marzipania"  | "MAR"     | "#ff7eb6"
  upper_yodel     | "Upper Yodel" | "YOD"     | "#5fdd8f"
  glitzerland     | "Glitzerland" | "GLI"     | "#b895ff"
  san_tremolo     | "San Tremolo" | "TRE"     | "#ff9a4d"
  balladia        | "Balladia"    | "BAL"     | "#6f8bff"
  discovia        | "Discovia"    | "DIS"     | "#ff5f66"
  kazoostan       | "Kazoostan"   | "KAZ"     | "#3fdcd0"
}

pub const country_count = Country.all.size

pub table borders(country: Country, other: Country) -> Bool {
  :fjordania   | :marzipania or :san_tremolo              => true
  :marzipania  | :fjordania or :upper_yodel or :san_tremolo or :balladia => true
  :upper_yodel | :marzipania or :glitzerland or :discovia => true
  :glitzerland | :upper_yodel or :discovia or :kazoostan  => true
  :san_tremolo | :fjordania or :marzipania or :balladia   => true
  :balladia    | :marzipania or :san_tremolo or :discovia => true
  :discovia    | :upper_yodel or :glitzerland or :balladia or :kazoostan => true
  :kazoostan   | :glitzerland or :discovia                => true
  _            | _                                        => false
}

// A border has two sides, and they belong to different countries.
claim every a: Country {
  every b: Country { borders(a, b) == borders(b, a) }
}

claim every country: Country { not borders(country, country) }

// Takes two or more, and gives words such as "Balladia, Discovia and Kazoostan".
pub fn listed(countries: [Country]) -> Text {
  titles = countries.map(country => country.title)
  "{titles[..titles.size - 1].join(", ")} and {titles[titles.size - 1]}"
}
