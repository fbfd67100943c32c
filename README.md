# reconnect

Calculates exactly how long smart meters take to reconnect after a power cut, when they choose
random time slots and collide, and finds the best sequence of retry windows.
