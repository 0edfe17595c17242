// A standing shows a hand-in by way of `shown`, and a tutor's list shows it as it's stored.
test "a time is shown just as it's stored" (at: SchoolTime) { expect "{shown(at.ms())}" == "{at}" }
