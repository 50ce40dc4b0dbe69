.status.to-come { white-space: normal }
