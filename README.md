# commentary

Reads live soccer commentary, and prints it in match order.
