// Checks a whole batch on a few sample labels. proofs/sampling.stet says why that's enough.
part of layout

// Fails with the first field that doesn't fit on all of a batch's labels, given the last of them.
pub fn check_batch(template: Template, last: Filling) {
  claim if last.is_no_longer_than(last) {
    succeeds == every filling: Filling {
      if filling.is_no_longer_than(last) { label_fits(template, filling) }
    }
  }

  for index, field in template.fields {
    check_positions(field, template.extent, last) catch rejection {
      fail templates.in_field(index, rejection)
    }
  }
}

// What matters is how many digits a number has, and not which. Text and Code 39 need the most room
// on the last label, but Code 128 packs digits in pairs, so that 100 is wider than 1000.
fn check_positions(field: Field, extent: Extent, last: Filling) {
  claim if last.is_no_longer_than(last) {
    succeeds == fits_up_to(field, extent, last, last.position)
  }

  _ = fit(field, extent, last)
  if not field.is_code128() {
    proof shorter_numbers_fit(field, extent, last)
    return
  }

  var sample = Filling { ..last, position: 1 }
  while sample.position <= last.position {
    // The sample has the first position of its length, and all the shorter ones fit.
    invariant is_power_of_ten(sample.position)
      and fits_up_to(field, extent, last, sample.position - 1)

    _ = fit(field, extent, sample) catch rejection {
      fail Rejection(rejection.reason, "at position {sample.position}, {rejection.detail}")
    }

    proof same_lengths_fit(field, extent, last, sample)
    sample.position *= 10
  }
}
