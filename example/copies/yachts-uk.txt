Yachts & Harbours

Subscribe today and never miss an issue. A year costs £48. VAT is included.

Your subscription includes:
- twelve issues
- free delivery to your door
- a canvas bag with your first issue
- the yearly tide tables

You can cancel at any time. We refund the issues that we haven't posted. Call us if you need help.
