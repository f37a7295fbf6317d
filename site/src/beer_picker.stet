// A field that suggests beers as a name is typed, and asks who brews one that's new to the book.
import text_search
import widgets/combobox { Combobox }
import ../../share/names { name_key }
import ../../src/beers { ShownBeer }
import ./layout { Field }

const most_suggestions = 8

// The two fields are those of a `TypedBeer`.
pub view BeerPicker(label: Str, beer_field: HtmlName, brewery_field: HtmlName, ...Combobox) {
  live known = Server.beers.list()
  var typed = ""
  live matches = (@known else []).filter(beer => is_match(beer, @typed))
  live named = (@known else [])
    .first_where(beer => name_key(beer.name) == name_key(@typed))
    .map(beer => copy beer)
  live is_new = @known is not none and @named is none and not @typed.is_blank()

  <div>
    <label>
      {label}
      <Combobox
        name={beer_field}
        text={@typed}
        options={@matches[..min(most_suggestions, @matches.size)]}
        on.input={@typed = value}
        on.pick={@typed = value.name}
        ...
      >
        view row(beer) {
          {beer.name} <small class="muted">" {beer.rival else "Ours"}"</small>
        }
      </Combobox>
    </label>

    // A rival may have a beer of the same name as ours, and the figures hang on which is meant.
    if @named is some(beer) {
      <small class="aside whose">
        if beer.rival is some(brewery) { "A rival's, from {brewery}." } else { "One of ours." }
      </small>
    }
  </div>
  if @is_new {
    <Field
      label="New to the book. Which rival brews it?"
      name={brewery_field}
      maxlength="80"
      required
    />
  }
}

fn is_match(beer: ShownBeer, typed: Str) -> Bool {
  text_search.contains(name_key("{beer.name}{beer.rival else "ours"}"), name_key(typed))
}
