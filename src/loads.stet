// Adds the packages that Python loads on its way to an imported module.
import ./chains { is_layered }
import ./dotted_names { is_within, with_parents }
import ./imports { Import }
import ./modules { Module }

// Whether a package is around a module, has an __init__.py and is in no layer.
spec fn is_loaded_with(package: Int, module: Module, modules: [Module], depths: [Size?]) -> Bool {
  modules.get(package) is some(outer)
    and is_within(module.name, outer.name)
    and module.name != outer.name
    and outer.is_package()
    and not is_layered(depths, package)
}

// Whether `step` is the load of such a package by `link`. The importer itself, and the packages
// around the importer, are left out.
pub spec fn is_load_by(step: Import, link: Import, modules: [Module], depths: [Size?]) -> Bool {
  modules.get(link.importer) is some(importer)
    and modules.get(link.imported) is some(imported)
    and is_loaded_with(step.imported, imported, modules, depths)
    and not is_within(importer.name, modules[step.imported].name)
    and step == Import { ..link, imported: step.imported, on_way_to: link.imported }
}

// The steps that a chain may take. A search takes the first that it finds between two modules, so
// they're in the order of their lines, and on one line an import comes before a load.
pub fn with_loads(imports: [Import], modules: [Module], depths: [Size?]) -> List<Import> {
  require depths.size == modules.size
  claim every step: Import {
    result.has(step)
      == (imports.has(step) or any link in imports { is_load_by(step, link, modules, depths) })
  }

  around = packages_around(modules, depths)
  loaded = imports.flat_map(link => loads_by(link, around[link.imported], modules))
  prove every step: Import {
    loaded.has(step) == any link in imports { is_load_by(step, link, modules, depths) }
  }

  (imports + loaded).sorted_by(step => step.line)
}

fn loads_by(link: Import, packages: [Size], modules: [Module]) -> List<Import> {
  claim every step: Import {
    result.has(step)
      == (packages.has(step.imported)
        and not is_within(modules[link.importer].name, modules[step.imported].name)
        and step == Import { ..link, imported: step.imported, on_way_to: link.imported })
  }

  own_names = with_parents(modules[link.importer].name)
  packages
    .filter(package => not own_names.has(modules[package].name))
    .map(package => Import { ..link, imported: package, on_way_to: link.imported })
}

// For each module, the packages that are loaded with it.
fn packages_around(modules: [Module], depths: [Size?]) -> List<List<Size>> {
  require depths.size == modules.size
  claim result.size == modules.size
  claim every at, packages in result {
    every package: Size {
      packages.has(package) == is_loaded_with(package, modules[at], modules, depths)
    }
  }

  by_name = List
    .filled_by(modules.size, number => Size(number))
    .filter(number => modules[number].is_package() and depths[number] is none)
    .group_by(number => modules[number].name)

  prove every name: Text, number: Size {
    (by_name.get(name) is some(numbers) and numbers.has(number))
      == (number < modules.size
        and modules[number].name == name
        and modules[number].is_package()
        and depths[number] is none)
  }

  modules.map(module => numbers_around(module.name, by_name))
}

fn numbers_around(name: Str, by_name: Map<Text, List<Size>>) -> List<Size> {
  claim every number: Size {
    result.has(number) == any outer: Text {
      is_within(name, outer)
        and outer != name
        and by_name.get(outer) is some(numbers)
        and numbers.has(number)
    }
  }

  with_parents(name).filter(outer => outer != name).flat_map(outer => by_name.get(outer) else [])
}
