# List every package with its version, as pip freeze does, those that your own packages need included.
# files: src/python_changes.py src/python_comments.py src/python_decimals.py src/python_fields.py src/python_sharing.py src/python_syntax.py src/python_variables.py
