import ../../rules/sketches { inks, palette }

test "a gap in an ordered palette takes a spare color that keeps the order, or repeats the next" {
  for (gapped, filled) in [("_m_c_", "xmfc_"), ("m__c", "mffc"), ("_z_y", "zzyy")] {
    var row = palette(gapped)
    fill_gaps(edit row, inks("cfmxyz"))
    expect row == palette(filled)
  }
}
