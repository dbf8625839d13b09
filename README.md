# Who Is Blocking My Car
A garage broker that copies a driver's request to leave to just the people whose cars must move, and
tells them in what order.
