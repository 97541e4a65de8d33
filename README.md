# Pilot Rotation Board

An HTTP service that assigns harbor pilots to ship movements in turn, respecting license classes and
mandatory rest.
