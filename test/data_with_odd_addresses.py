#!/usr/bin/env python3
"""Starts the built server on data that was saved while any address could join.

The release of saved/0009 wrote support/data_with_odd_addresses.tar.gz, where an example account
joined at each of the addresses below."""

import pathlib
import re

from support.built_server import Person, running, unpack_data, wait_for

ADDRESSES = ["josé@example.com", "x@bücher.example", "a/b@example.com"]


def name_after_signing_in(email, password):
    person = Person()
    person.call("account/sign_in", email=email, password=password)
    return person.call("account/me")["name"]


def reset_password(email, password):
    log = pathlib.Path("server.log")
    earlier = len(log.read_bytes())

    def mailed_link():
        return re.search(r"/reset#([\w-]+)", log.read_bytes()[earlier:].decode())

    Person().call("reset/send_link", email=email)
    Person().call("reset/set_password", code=wait_for(mailed_link)[1], password=password)


unpack_data("data_with_odd_addresses")

with running():
    for address in ADDRESSES:
        assert name_after_signing_in(address, "a-password") == "Jo"
        reset_password(address, "another-password")
        assert name_after_signing_in(address, "another-password") == "Jo"
