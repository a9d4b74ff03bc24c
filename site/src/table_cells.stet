// What the tables of negotiations and of deals both show.
import fields
import extra/data_table { Column }
import ../../share/inputs
import ../../share/rights
import ../../share/summaries { Summary }

// A row has this in its field `rights`. Only `sentence` is drawn, but a search looks in both.
pub data RightsCell { sentence: Text, unnamed_languages: Text }

pub RightsCell is fields.Fields

pub fn RightsCell.new(summary: Summary) -> RightsCell {
  RightsCell {
    sentence: summary.describe_rights(),
    unnamed_languages: rights.unnamed_languages(summary.listed_rights()),
  }
}

pub fn rights_column() -> Column {
  data_table.column("rights.sentence", "Rights", sortable: false, cell_class: "wrap", also_shows: [
    "rights.unnamed_languages",
  ])
}

pub view Advance(amount: Int?, is_private: Bool) {
  if amount is some(dollars) {
    {inputs.dollars(dollars)}
  } else {
    <span class="muted">
      if is_private { "Private" } else { "Not set" }
    </span>
  }
}
