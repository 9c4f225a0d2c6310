# Flue Inspection Relay

A UDP server that pairs pressure readings from the roof and the hearth, as SPEC.md describes.

    stet build
    tmp/main --listen 127.0.0.1:7400
