import ./input

// main.tests has the other warnings. It would take the command half a minute to give this one.
test "a search that's cut short is warned of last, after the groups in the file's order" {
  drawing = input.parse("""
    joint A 0 0
    joint B 100 0
    joint C 100 50
    joint D 0 50
    strip right B C 3 group webs
    strip floor A B 4 group faces
    strip left D A 2 group webs
    strip roof C D 3 group faces
    """)

  analysis = drawing.design.analyze(drawing.design.drawn())
  found = about_thinning(drawing.design, drawing.listing, Thinned { analysis, is_cut_short: true })
  expect found == [:unequal_group("webs"), :unequal_group("faces"), :cut_short]
  expect found[2].message()
    == "a lighter mix may exist, since it would take too long to rule out every mirrored one"
}
