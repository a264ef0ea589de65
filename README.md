# Customer Erasure Console

A TCP console that takes a privacy officer from identifying a customer to a confirmed erasure plan.
