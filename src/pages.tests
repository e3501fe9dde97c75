test "a page's section is found from any hint" {
  var volume = Volume("I")
  for page in 1..=120 by 3 { volume.change(page, Changes { head: page }) }
  for page in 1..=125 {
    section = volume.section_of(page)
    expect section.head == min(page - (page - 1) % 3, 118) and section.number_of(page) == page
    for first_hint in 0..45 {
      var hint: Size = first_hint
      expect volume.section_near(page, edit hint) == section and volume.sections[hint] == section
    }
  }
}
