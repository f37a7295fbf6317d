// A field that suggests beers as a name is typed, and asks who brews one that's new to the book.
import editing { Draft }
import text_search
import widgets/combobox { Combobox }
import ../../share/names { find_typed, name_key }
import ../../src/beers { ShownBeer, TypedBeer }
import ./layout { Field }

const most_suggestions = 8

pub view BeerPicker(label: Str, edit typed: Draft<TypedBeer>, ...Combobox) {
  live known = Server.beers.list()
  live name = Text(@typed.beer.text())
  live matches = (@known else []).filter(beer => is_match(beer, @name))
  live named = beer_named(@known else [], @name)
  live is_new = @known is not none and @named is none and not @name.is_blank()

  <div>
    <label>
      {label}
      <Combobox
        text={@name}
        form-part={edit @typed.beer}
        options={@matches[..min(most_suggestions, @matches.size)]}
        on.input={editing.enter(edit @typed.beer, value)}
        on.pick={editing.enter(edit @typed.beer, value.name)}
        ...
      >
        view row(beer) {
          {beer.name} <small class="muted">" {beer.rival else "Ours"}"</small>
        }
      </Combobox>
    </label>

    // A rival may have a beer of the same name as ours, and the figures hang on which is meant.
    if @named is some(beer) {
      <small class="aside whose">
        if beer.rival is some(brewery) { "A rival's, from {brewery}." } else { "One of ours." }
      </small>
    }
  </div>
  if @is_new {
    <Field
      label="New to the book. Which rival brews it?"
      value={edit @typed.brewery}
      maxlength="80"
      required
    />
  }
}

fn beer_named(known: [ShownBeer], typed: Text) -> ShownBeer? {
  known[try find_typed(known.map(beer => beer.name), [typed])[0]]
}

fn is_match(beer: ShownBeer, typed: Str) -> Bool {
  text_search.contains(name_key("{beer.name}{beer.rival else "ours"}"), name_key(typed))
}
