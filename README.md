# Reef tank dosing controller

A server of simulated reef tanks, where a reef keeper's scripts can make mistakes harmlessly.

    stet build
    tmp/main --listen 127.0.0.1:7333
