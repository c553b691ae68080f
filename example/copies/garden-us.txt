Garden Monthly

Subscribe today and never miss an issue. A year costs $60.

Your subscription includes:
- twelve issues
- free delivery to your door

You can cancel at any time. We refund the issues that we haven't posted. Call us if you need help.
