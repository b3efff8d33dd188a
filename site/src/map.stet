// The map, which lights up the voter and its neighbors, and draws its awards as they land.
import ./paint/atlas { capital, map_height, map_width, route, territory }
import ./rules/countries { Country, borders, listed }
import ./rules/scoreboard { Award }

pub view ContinentMap(voter: Country, awards: List<Award>) {
  live neighbors = Country.all.filter(country => borders(voter, country))

  <figure>
    <svg viewBox="0 0 {map_width} {map_height}" aria-hidden="true">
      for country in Country.all {
        <path
          class="land"
          class.lit={country == voter or @neighbors.has(country)}
          d={territory(country)}
          fill={country.color}
        />
      }
      for award in awards key award.to {
        <path class="route" d={route(award.from, award.to)} stroke-width={1 + award.points / 2}/>
      }
      for country in Country.all {
        (x, y) = capital(country)
        <g class="capital" class.voter={country == voter}>
          <rect x={x - 19} y={y - 9} width="38" height="18" rx="9"/>
          <text x={x} y={y + 4}>{country.code}</text>
        </g>
      }
    </svg>
    <figcaption>"{voter.title} borders {listed(@neighbors)}."</figcaption>
  </figure>
}
