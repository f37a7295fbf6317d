// A field that suggests beers as a name is typed, and asks who brews one that's new to the book.
import text_search
import widgets/combobox { Combobox }
import ../../share/names { name_key }
import ../../src/beers { ShownBeer }
import ./layout { Field }

const most_suggestions = 8

// The two fields are those of a `TypedBeer`.
pub view BeerPicker(label: Str, beer_field: HtmlName, brewery_field: HtmlName, ...Combobox) {
  live known = Server.beers.list()
  var typed = ""
  live matches = (@known else []).filter(beer => is_match(beer, @typed))
  live is_new = not @typed.is_blank()
    and @known is some(all)
    and not all.any(beer => name_key(beer.name) == name_key(@typed))

  <div>
    <label>
      {label}
      <Combobox
        name={beer_field}
        text={@typed}
        options={@matches[..min(most_suggestions, @matches.size)]}
        on.input={@typed = value}
        on.pick={@typed = value.name}
        ...
      >
        view row(beer) {
          {beer.name} <small class="muted">" {beer.rival else "Ours"}"</small>
        }
      </Combobox>
    </label>
  </div>
  if @is_new {
    <Field
      label="New to the book. Which rival brews it?"
      name={brewery_field}
      maxlength="80"
      required
    />
  }
}

fn is_match(beer: ShownBeer, typed: Str) -> Bool {
  text_search.contains(name_key("{beer.name}{beer.rival else "ours"}"), name_key(typed))
}
