# Registry Join Partner

A registry node that helps its peers answer questions across separate registers, while moving little data.
