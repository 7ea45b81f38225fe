// Text fields that keep whatever is typed, and say below it what's wrong.
import ./rules/halves
import ./rules/notation

pub view CountField(id: HtmlName, label: Str, text: Str, on.type: Text) {
  <Field
    id={id}
    label={label}
    text={text}
    problem={count_problem(text)}
    inputmode="decimal"
    on.type={on.type(value)}
  />
}

pub view CutField(id: HtmlName, label: Str, text: Str, on.type: Text) {
  <Field
    id={id}
    label={label}
    text={text}
    problem={cut_problem(text)}
    class="notation"
    autocapitalize="characters"
    on.type={on.type(value)}
  />
}

pub view Field(id: HtmlName, label: Str, text: Str, problem: Text?, on.type: Text, ...input) {
  <div class="typed-field">
    <label>
      {label}
      <input
        id={id}
        autocomplete="off"
        spellcheck="false"
        aria-invalid={problem is not none}
        aria-describedby="{id}-problem"
        value={text}
        on.input={on.type(value)}
        ...
      />
    </label>
    <small id="{id}-problem" class="problem" aria-live="polite">{problem else ""}</small>
  </div>
}

pub fn count_problem(text: Str) -> Text? {
  _ = halves.parse(text) catch error { return error.advice }
  none
}

fn cut_problem(text: Str) -> Text? {
  _ = notation.parse(text) catch error { return error.advice }
  none
}
