// Why a call was refused.
pub type Problem = bad_size | bad_spacing

pub Problem is Shown {
  fn text(self) -> Text {
    match self {
      :bad_size => "a grid's columns, rows and cells must each number from 0 to 2^56"
      :bad_spacing => "a grid's spacings must be positive, and its sides finite"
    }
  }
}
