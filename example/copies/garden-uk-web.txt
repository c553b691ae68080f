Garden Monthly

Subscribe today and never miss an issue. A year costs £48. VAT is included.

Your subscription includes:
- twelve issues
- the app, with every back issue

You can cancel at any time. Call us if you need help.
