interval 100   # How often a machine is meant to send a heartbeat.
end 1000       # The last tick that was observed.

# web stalls once, but stays healthy.
beat web 0 100 200 300 520 600 700 800 900 1000

# db really crashes.
beat db 50 150 250 350 450
crash db 480
