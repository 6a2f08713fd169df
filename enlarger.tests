import ./tests/sample_rules { general_defaults }

// Otherwise the tests that compare the two kernels would compare one with itself.
test "the renamed defaults run on the general kernel" {
  expect general_defaults(each(Scale.all)).rules is :custom(_)
}

test "the defaults run on their own kernel, in any order" {
  scale = each(Scale.all)
  expect RuleSet.default(scale).rules is :defaults
  expect RuleSet.new(scale, default_rules(scale).reversed()).rules is :defaults
}
