// The grid on which an agent ticks what a buyer wants.
import ../../share/market { Market }
import ../../share/rights { Format, Language, Right, formats_in, languages_in }
import ./market_grid { FormatName }

pub view RightsPicker(chosen: List<Right>, grid: Market, on.change: List<Right>) {
  <table class="rights-grid" aria-label="Requested rights">
    <thead>
      <tr>
        <td></td>
        for format in Format.all key format {
          <th scope="col">
            <button
              type="button"
              class="plain"
              aria-pressed={formats_in(chosen).has(format)}
              on.click={on.change(toggle_format(chosen, format))}
            >
              <FormatName format={format}/>
            </button>
          </th>
        }
      </tr>
    </thead>
    <tbody>
      for language in Language.all key language {
        <tr>
          <th scope="row">
            <button
              type="button"
              class="plain"
              aria-pressed={languages_in(chosen).has(language)}
              on.click={on.change(toggle_language(chosen, language))}
            >
              {language.label}
            </button>
          </th>
          for format in Format.all key format {
            right = Right { language, format }
            status = grid.status(right)
            <td>
              <label class="cell is-{status.name}" class.chosen={chosen.has(right)}>
                <input
                  type="checkbox"
                  aria-label={right.label()}
                  checked={chosen.has(right)}
                  on.change={on.change(set(chosen, [right], checked))}
                />
                <span>{status.label}</span>
              </label>
            </td>
          }
        </tr>
      }
    </tbody>
  </table>
}

fn set(chosen: [Right], changed: [Right], is_on: Bool) -> List<Right> {
  if is_on { rights.in_order(chosen + changed) } else { rights.without(chosen, changed) }
}

// A language comes in the formats that are already ticked, or in all of them if it's the first.
fn toggle_language(chosen: [Right], language: Language) -> List<Right> {
  formats = formats_in(if chosen.is_empty() { rights.all } else { chosen })
  set(chosen, rights.block([language], formats), not languages_in(chosen).has(language))
}

fn toggle_format(chosen: [Right], format: Format) -> List<Right> {
  languages = languages_in(if chosen.is_empty() { rights.all } else { chosen })
  set(chosen, rights.block(languages, [format]), not formats_in(chosen).has(format))
}
