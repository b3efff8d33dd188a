import ./paint/flags { flag_height, flag_width, patches }
import ./rules/countries { Country }

// A flag is only decoration, so its country has to be named beside it.
pub view Flag(country: Country) {
  <svg class="flag" viewBox="0 0 {flag_width} {flag_height}" aria-hidden="true">
    for i, patch in patches(country) key i { <path d={patch.path} fill={patch.color}/> }
  </svg>
}
