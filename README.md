# Spacecraft Command Console
A full-screen terminal console for rehearsing operations against a simulated student satellite.

    stet build && tmp/main
