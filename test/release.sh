#!/bin/sh
# Releases test/controller.stet in a new project. slow/releases.py alone releases the others too.

exec slow/releases.py "the controller"
