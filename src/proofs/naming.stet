part of naming

spec fn lists_alike_swatches(listed: AlikeSwatches, positions: Map<Text, Int>) -> Bool {
  lists_only_alike_swatches(listed, positions)
    and every key, at in positions { is_listed_if_alike(key, at, listed) }
}

spec fn is_listed_if_alike(key: Str, at: Int, listed: AlikeSwatches) -> Bool {
  css.color_named(alike_key(key)) is none
    or (listed.get(alike_key(key)) is some(swatches) and any swatch in swatches { swatch.at == at })
}

spec fn lists_only_alike_swatches(listed: AlikeSwatches, positions: Map<Text, Int>) -> Bool {
  every css_name, swatches in listed {
    css.color_named(css_name) is not none
      and every swatch in swatches { is_alike_at(css_name, swatch.at, positions) }
  }
}

spec fn is_alike_at(css_name: Str, at: Int, positions: Map<Text, Int>) -> Bool {
  any key, other in positions { other == at and alike_key(key) == css_name }
}
